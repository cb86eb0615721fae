// The routes that price a plan and save it.
import format { Flat }
import json { Json }
import server/db { Tx }
import server/http { Request, SignedIn }
import server/verbs { Verbs }
import ./access { Finance, Platform, Role, User }
import ./clusters
import ./comparison { Comparison, is_comparison_of }
import ./contracts
import ./errors { RefusalReply }
import ./estate { Money }
import ./hosts
import ./links
import ./loading { Records }
import ./outcomes { Refusal }
import ./plans { Plan }
import ./workloads

pub fn add_routes(edit router: http.Router<User>) {
  router.with(
    http.Options { slow: :finish },
    group => group.read("POST /plans/preview", preview_plan),
  )

  // A plan is priced inside its transaction, where `compute` can't be used. Only one is at a time.
  router.with(http.Options { cpu: 5s }, group => group.write("POST /plans/apply", apply_plan))
}

fn refusal_reply(refusal: Refusal) -> http.Response {
  reply = match refusal {
    :field_left_out(record, left_out) => RefusalReply { ..left_out.reply(), record }
    :not_recorded(record) => RefusalReply {
      error: "The plan deletes this record though it isn't there, or has it name something that wouldn't be.",
      code: "not_recorded",
      record,
    }
    :in_use(record) => RefusalReply {
      error: "This record still names one that the plan deletes.",
      code: "in_use",
      record,
    }
    :host_off(record) => RefusalReply {
      error: "This workload would be on a host that's off.",
      code: "host_off",
      record,
    }
    :recovery_site_lost(record) => RefusalReply {
      error: "This workload wouldn't have its recovery site.",
      code: "recovery_site_lost",
      record,
    }
    :over_quota(quota) => RefusalReply {
      error: "There can be at most {quota.most.with_commas()} {quota.name}.",
      code: "over_quota",
    }
    :bill_changed(total_after) => RefusalReply {
      error: "The bill wouldn't be the total that was sent.",
      code: "bill_changed",
      total_after,
    }
  }

  http.json(409, json.encode(reply))
}

fn price(saved: Records, plan: Plan) -> Comparison {
  claim if succeeds {
    any outcomes.estate_after(records, changes) returned left {
      records == saved and changes == plan and is_comparison_of(result, saved.estate(), left)
    }
  }

  after = outcomes.estate_after(saved, plan)
  comparison.compare(saved.estate(), after)
}

fn preview_plan(caller: SignedIn<User>, request: Request, plan: Plan) -> http.Response {
  plan.validate()
  saved = loading.read_records(caller)
  request.compute(() => {
    priced = price(saved, plan) catch refusal { return refusal_reply(refusal) }
    http.json(200, json.encode(priced))
  })
}

// The plan has passed its checks. The database checks its rules and quotas at the commit, but names
// at once. So a record is put after what it names, and deleted before.
fn save(platform: Platform?, finance: Finance?, edit tx: Tx, plan: Plan) {
  Plan { put, delete } = plan
  if finance is some(caller) {
    for new in put.contracts { contracts.save_contract(caller, edit tx, new.row()) }
  }

  if platform is some(caller) {
    for row in put.clusters { clusters.save_cluster(caller, edit tx, row) }
    for new in put.hosts { hosts.save_host(caller, edit tx, new.row()) }
    for new in put.links { links.save_link(caller, edit tx, new.row()) }
    for new in put.workloads { workloads.save_workload(caller, edit tx, new.row()) }

    for name in delete.workloads { workloads.delete_workload(caller, edit tx, name) }
    for name in delete.links { links.delete_link(caller, edit tx, name) }
    for name in delete.hosts { hosts.delete_host(caller, edit tx, name) }
    for name in delete.clusters { clusters.delete_cluster(caller, edit tx, name) }
  }

  if finance is some(caller) {
    for product in delete.contracts { contracts.delete_contract(caller, edit tx, product) }
  }
}

spec fn has_role(caller: SignedIn<User>, role: Role) -> Bool {
  caller.role == Int(role) or caller.role == Int(Role.admin)
}

spec fn lists_no_contracts(plan: Plan) -> Bool {
  plan.put.contracts.is_empty() and plan.delete.contracts.is_empty()
}

spec fn lists_no_infrastructure(plan: Plan) -> Bool {
  (plan.put.clusters.is_empty() and plan.delete.clusters.is_empty())
    and (plan.put.hosts.is_empty() and plan.delete.hosts.is_empty())
    and (plan.put.links.is_empty() and plan.delete.links.is_empty())
    and (plan.put.workloads.is_empty() and plan.delete.workloads.is_empty())
}

data AgreedPlan is Json { plan: Flat<Plan>, total_after: Money }

fn apply(caller: SignedIn<User>, edit tx: Tx, plan: Plan, agreed_total: Money) -> http.Response {
  // What's saved is this plan, and only once it has been priced on locked records at that total.
  claim before save(_, _, _, saving) {
    saving == plan and any loading.lock_records(_, _) returned locked {
      any price(records, changes) returned agreed {
        records == locked and changes == plan and agreed.total_after == agreed_total
      }
    }
  }

  claim if succeeds { (result.status == 200) == (save returned _) }

  // The caller has the role for every change, so `save` skips none.
  claim before save(may_build, may_price, _, _) {
    (lists_no_infrastructure(plan) or (may_build is not none and has_role(caller, :platform)))
      and (lists_no_contracts(plan) or (may_price is not none and has_role(caller, :finance)))
  }

  var platform: Platform? = none, finance: Finance? = none
  if plan.changes_infrastructure() { platform = Platform.admit(copy caller, (), edit tx) }
  if plan.changes_contracts() { finance = Finance.admit(copy caller, (), edit tx) }

  saved = loading.lock_records(caller, edit tx)
  priced = price(saved, plan) catch refusal { return refusal_reply(refusal) }
  if priced.total_after != agreed_total { return refusal_reply(:bill_changed(priced.total_after)) }

  save(platform, finance, edit tx, plan)
  http.json(200, json.encode(priced))
}

fn apply_plan(caller: SignedIn<User>, agreed: AgreedPlan) -> http.Response {
  agreed.plan.value.validate()

  // A serializable transaction may miss a write that commits while it runs, and so leave a bill
  // that nobody agreed to. This one locks the other writers out instead. A write that then waits
  // for it starts again if the plan changed its row, or anything that a database rule reads for it.
  db.read_committed(tx => apply(caller, edit tx, agreed.plan.value, agreed.total_after))
}
