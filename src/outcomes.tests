import json
import random
import ./clusters { ClusterRow }
import ./model
import ./model_plans { Change, Verdict }
import ./plans { Names, Puts }

fn no_records() -> Records {
  Records { clusters: [], hosts: [], links: [], contracts: [], workloads: [] }
}

fn plan_of(changes: [Change]) -> Plan { json.decode_strict<Plan>(model_plans.plan_json(changes)) }

fn verdict(saved: Records, plan: Plan) -> Verdict {
  :leaves(estate_after(saved, plan) catch refusal {
    return match refusal {
      :field_left_out(record, _) => :refused("field_left_out", record)
      :not_recorded(record) => :refused("not_recorded", record)
      :in_use(record) => :refused("in_use", record)
      :host_off(record) => :refused("host_off", record)
      :recovery_site_lost(record) => :refused("recovery_site_lost", record)
      :over_quota(_) | :bill_changed(_) => panic("these estates are small, and have no agreed bill")
    }
  })
}

test "a plan leaves the estate, or gets the refusal, that the plain version says" {
  set_time_limit(2m)
  var outcomes = Map<Text, Int>()
  for seed in 0..2_000 {
    var rng = random.new(u64(seed))
    before = model.random_named_estate(edit rng)
    saved = records_after(
      no_records(),
      plan_of(model_plans.changes_between(model_plans.empty_estate(), before)),
    )
    expect saved.estate() == before

    for _ in 0..5 {
      changes = model_plans.random_plan(edit rng, before)
      (plan, expected) = (plan_of(changes), model_plans.verdict(before, changes))
      plan.validate()
      expect verdict(saved, plan) == expected
      outcomes.increment(if expected is :refused(code, _) { code } else { "accepted" })
    }
  }

  expect outcomes.size == 6 and outcomes.all((_, count) => count > 300)
}

test "a quota counts what's left at the end, and is the last thing to be refused for" {
  full = Records {
    ..no_records(),
    clusters: List.filled_by(2_000, n => ClusterRow { name: "c{n.zero_pad(4)}" }),
  }

  put = Puts { clusters: [ClusterRow { name: "new" }] }
  expect estate_after(full, Plan { put }) fails :over_quota(:clusters)
  expect estate_after(full, Plan { put, delete: Names { hosts: ["h"] } }) fails :not_recorded(_)
  expect estate_after(full, Plan { put, delete: Names { clusters: ["c0000"] } }).clusters.size
    == 2_000
}
