// The routes that price a plan and save it.
import json { Json }
import server/http { Request, SignedIn }
import server/verbs { Verbs }
import ./access { User }
import ./comparison { Comparison }
import ./errors
import ./estate { Money }
import ./loading { Records }
import ./outcomes { Refusal }
import ./plans { Plan }

pub fn add_routes(edit router: http.Router<User>) {
  router.with(
    http.Options { slow: :finish },
    group => group.read("POST /plans/preview", preview_plan),
  )
}

data RefusalReply is Json {
  error: Text,
  code: Text,
  field: Text? = none,
  record: Text? = none,
  total_after: Money? = none,
}

fn refusal_reply(refusal: Refusal) -> http.Response {
  reply = match refusal {
    :field_left_out(record, field, saved) => RefusalReply {
      error: errors.left_out_message(field.name, saved),
      code: "field_left_out",
      field: field.name,
      record,
    }
    :not_recorded(record) => RefusalReply {
      error: "The plan deletes this record though it isn't there, or has it name something that wouldn't be.",
      code: "not_recorded",
      record,
    }
    :in_use(record) => RefusalReply {
      error: "This record still names one that the plan deletes.",
      code: "in_use",
      record,
    }
    :recovery_site_lost(record) => RefusalReply {
      error: "This workload wouldn't have its recovery site.",
      code: "recovery_site_lost",
      record,
    }
    :over_quota(quota) => RefusalReply {
      error: "There can be at most {quota.most.with_commas()} {quota.name}.",
      code: "over_quota",
    }
    :bill_changed(total_after) => RefusalReply {
      error: "The bill wouldn't be the total that was sent.",
      code: "bill_changed",
      total_after,
    }
  }

  http.json(409, json.encode(reply))
}

fn price(saved: Records, plan: Plan) -> Comparison {
  after = outcomes.estate_after(saved, plan)
  comparison.compare(saved.estate(), after)
}

fn preview_plan(caller: SignedIn<User>, request: Request, plan: Plan) -> http.Response {
  plan.validate()
  saved = loading.read_records(caller)
  request.compute(() => {
    priced = price(saved, plan) catch refusal { return refusal_reply(refusal) }
    http.json(200, json.encode(priced))
  })
}
