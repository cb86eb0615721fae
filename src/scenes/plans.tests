// Previewing a plan, applying it, and why one is refused.
import random
import sql
import server/scenarios { anonymous }
import /src/estate { Money }
import /src/main { with_server }
import /src/model
import /src/model_plans
import /src/model_replies
import ./helpers/bodies { cluster, host, link, named, with_total, workload }
import ./helpers/calls { add_account, admin, apply, every_record, preview, put, total }
import ./helpers/drawn { expect_listed, owed }
import ./helpers/refusals {
  expect_bill_changed, expect_left_out, expect_plan_refused, plan_refusal, refusal,
}
import ./helpers/samples { on_pod, pod_plan, pod_plan_with, put_small_estate, put_two_databases }

with main

const pod_reply: Text =
  `{"total_before":11120.72,"total_after":3920.72,"increase":-7200.00,"products":[`
    + `{"product":"bigdb","cost_before":10400.00,"cost_after":3200.00,"cores_before":104,`
    + `"cores_after":32,"added_hosts":["pod-1","vault-1"],"removed_hosts":["dr-1","prod-1","prod-2"]}]}`

test "anyone who's signed in can preview a plan, and that saves nothing" {
  with_server(() => {
    put_two_databases()
    staff = [add_account("fay", "finance"), add_account("pat", "platform")]
    before = every_record()
    for client in staff {
      expect client.post("/plans/preview", pod_plan()).body == pod_reply
    }

    expect anonymous().post("/plans/preview", pod_plan()).status() == 401
    expect every_record() == before and total() == "11120.72"
  })
}

test "platform staff apply a plan, and get the preview's reply" {
  with_server(() => {
    put_two_databases()
    (fay, pat) = (add_account("fay", "finance"), add_account("pat", "platform"))
    expect apply(anonymous(), pod_plan(), "3920.72").status() == 401
    expect apply(fay, pod_plan(), "3920.72").status() == 403 and total() == "11120.72"
    expect apply(pat, pod_plan(), "3920.72").body == pod_reply and total() == "3920.72"

    again = apply(pat, pod_plan(), "3920.72")
    expect refusal(again) == "not_recorded" and again.text_at("record") == "/links/prod-dr"
  })
}

test "a plan is only saved at the bill that was agreed to" {
  with_server(() => {
    put_two_databases()
    put("/hosts/pod-1", `{"cores":24,"cluster":"pod"}`)
    before = every_record()
    for agreed in ["3920.72", "4720.71", "4720.73", "-4720.72"] {
      expect_bill_changed(apply(admin(), pod_plan(), agreed), "4720.72")
    }

    expect admin().post("/plans/apply", pod_plan()).status() == 400
    for agreed in ["null", "4720.721"] { expect apply(admin(), pod_plan(), agreed).status() == 400 }

    agreed_plan = with_total(pod_plan(), "4720.72")
    expect admin().post("/plans/apply?dry_run=true", agreed_plan).status() == 400
    expect preview(agreed_plan).status() == 400
    expect every_record() == before
    expect apply(admin(), pod_plan(), "4720.72").status() == 200 and total() == "4720.72"
  })
}

test "a plan takes amounts as strings, and saves each list in order with no repeats" {
  with_server(() => {
    put_small_estate()
    plan = `{"put":{"contracts":[`
      + `{"product":"etl","price_per_core":"1.5","counts":["recovery","cluster","recovery"]}],`
      + `"workloads":[{"name":"loader","host":"a","products":["etl","db","etl"]}]}}`
    expect apply(admin(), plan, `"1218.00"`).status() == 200
    expect admin().get("/contracts").json_at("items.1")
      == `{"product":"etl","price_per_core":1.50,"counts":["cluster","recovery"]}`
    expect admin().get("/workloads").json_at("items.0")
      == `{"name":"loader","host":"a","products":["db","etl"]}`
  })
}

test "only the end of a plan is judged, so it can swap a site with its standby" {
  with_server(() => {
    put_two_databases()
    reversed = named("prod-dr", link("recovery", cluster("dr"), cluster("prod")))
    moved = ["orders", "hr"].map(name => named(name, workload("dr-1", ["bigdb"], cluster("prod"))))
    plan = `{"put":{"links":[` + reversed + `],"workloads":[` + moved.join(",") + "]}}"
    expect apply(admin(), plan, "11120.72").body
      == `{"total_before":11120.72,"total_after":11120.72,"increase":0.00,"products":[]}`
    expect admin().get("/workloads").json_at("items")
      == "[{moved[1]},{moved[0]},{`{"name":"post","host":"prod-1","products":["mail"]}`}]"

    labs =
      `{"put":{"hosts":[{"name":"lab","cores":1,"cluster":"lab"}],"clusters":[{"name":"lab"}]}}`
    expect apply(admin(), labs, "11120.72").status() == 200
  })
}

test "with 5,000 hosts, a plan can replace one but not add one" {
  set_time_limit(2m)
  spares: Sql = "insert into host select 'spare-' || n, 1, null from generate_series(1, 4995) n"
  with_server(inserts: [spares], () => {
    put_two_databases()
    over = plan_refusal(`{"put":{"hosts":[{"name":"dr-2","cores":48,"cluster":"dr"}]}}`)
    expect over.body == `{"error":"There can be at most 5,000 hosts.","code":"over_quota"}`

    plan =
      `{"put":{"hosts":[{"name":"dr-2","cores":48,"cluster":"dr"}]},"delete":{"hosts":["dr-1"]}}`
    expect apply(admin(), plan, "12720.72").json_at("products")
      == `[{"product":"bigdb","cost_before":10400.00,"cost_after":12000.00,"cores_before":104,`
        + `"cores_after":120,"added_hosts":["dr-2"],"removed_hosts":["dr-1"]}]`
    expect total() == "12720.72"
  })
}

test "a plan's refusal names the first record that's at fault" {
  with_server(() => {
    put_two_databases()
    expect_plan_refused(pod_plan_with([on_pod("orders")]), "recovery_site_lost", "/workloads/hr")

    forgetful =
      pod_plan_with([on_pod("orders"), `{"name":"hr","host":"pod-1","products":["bigdb"]}`])
    expect_plan_refused(forgetful, "field_left_out", "/workloads/hr")
    expect_left_out(plan_refusal(forgetful), "recovery_site", "cluster dr")
    expect_left_out(
      plan_refusal(`{"put":{"hosts":[{"name":"dr-1","cores":1}]}}`),
      "cluster",
      "cluster dr",
    )
    with_null = pod_plan_with([on_pod("orders"), named("hr", workload("pod-1", ["bigdb"]))])
    expect preview(with_null).body == pod_reply

    without_vault = pod_plan_with(
      [on_pod("orders"), on_pod("hr")],
      `{"links":["prod-dr"],"clusters":["vault"],"hosts":["vault-1"]}`,
    )
    expect_plan_refused(without_vault, "not_recorded", "/links/pod-vault")
    expect_plan_refused(`{"delete":{"hosts":["prod-1"]}}`, "in_use", "/workloads/orders")
    expect_plan_refused(
      `{"delete":{"hosts":["a"],"contracts":["z"]}}`,
      "not_recorded",
      "/contracts/z",
    )
  })
}

test "a plan that's bad input gets 400" {
  with_server(() => {
    put_two_databases()
    too_many = List.filled_by(501, n => "\{\"name\":\"c{n}\"}").join(",")
    prod_dr = named("prod-dr", link("recovery", cluster("prod"), cluster("dr")))
    plans: List<Text> = [
      `{"put":{}}`,
      `{"put":{"clusters":[` + too_many + "]}}",
      `{"put":{"links":[` + prod_dr + `]},"delete":{"links":["prod-dr"]}}`,
      `{"delete":{"accounts":["pat"]}}`,
      `{"delete":{"accounts":["pat"],"hosts":["pod-1"]}}`,
      `{"put":{"hosts":[{"name":"esx-01","cores":0}]}}`,
      `{"put":{"hosts":[{"name":"ESX-01","cores":1}]}}`,
      `{"put":{"hosts":[{"name":"esx-01","cores":1,"clustre":"prod"}]}}`,
      `{"put":{"clusters":[{"name":"lab","hosts":["prod-1"]}]}}`,
    ]

    for plan in plans { expect plan_refusal(plan).status() == 400 }

    loop_link = named("l", link("recovery", host("dr-1"), host("dr-1")))
    looped = plan_refusal(`{"put":{"links":[` + loop_link + "]}}")
    expect looped.status() == 400 and looped.text_at("field") == "put.links[0].to"
  })
}

test "a plan's body can be 65,536 bytes, and no more" {
  with_server(() => {
    put_small_estate()
    plan = `{"delete":{"hosts":["spare"]}}`
    largest = preview(plan.pad_end(65_536))
    expect largest.status() == 200
    expect largest.body
      == `{"total_before":1200.00,"total_after":1200.00,"increase":0.00,"products":[]}`
    expect preview(plan.pad_end(65_537)).status() == 413
  })
}

// A plan that's taken stays, and the next starts from there.
test "each plan is refused, or previewed and saved, as the plain version says" {
  set_time_limit(5m)
  var rng = random.new(u64(each(500..503)))
  with_server(() => {
    var estate = model_plans.empty_estate(), outcomes = Set<Text>()
    for _ in 0..100 {
      changes = model_plans.random_plan(edit rng, estate)
      plan = model_plans.plan_json(changes)
      previewed = preview(plan)
      match model_plans.verdict(estate, changes) {
        :refused(code, record) => {
          expect refusal(previewed) == code and previewed.text_at("record") == record
          applied = apply(admin(), plan, owed(estate))
          expect applied.status() == 409 and applied.body == previewed.body
          outcomes.add(code)
        }
        :leaves(after) => {
          expect previewed.body == model_replies.comparison(estate, after)
          a_cent_less = Money.units(model.cents(after) - 1).text()
          expect_bill_changed(apply(admin(), plan, a_cent_less), owed(after))
          expect apply(admin(), plan, owed(after)).body == previewed.body
          estate = after
          outcomes.add("saved")
        }
      }

      expect_listed(estate)
      expect admin().get("/bill").body == model_replies.bill(estate)
    }

    expect outcomes.size == 6
  })
}
