// These tests run the real server beside an empty database, on a simulated network and clock.
import json
import random
import sql
import server/scenarios { anonymous }
import ./estate { Money }
import ./model { EditKind }
import ./model_plans
import ./model_replies
import ./scenes/helpers/bodies {
  ChargedHost, cluster, host, hosts_plan, link, named, with_total, workload,
}
import ./scenes/helpers/calls {
  add_account, admin, apply, every_record, preview, put, switch, switch_off, total,
}
import ./scenes/helpers/drawn {
  delete_estate, expect_judged, expect_listed, owed, put_estate, put_link_of, send_edit,
  send_workload,
}
import ./scenes/helpers/refusals {
  expect_bill_changed, expect_left_out, expect_plan_refused, is_refused_as_off,
  is_refused_for_recovery, plan_refusal, refusal,
}
import ./scenes/helpers/samples {
  on_pod, pod_plan, pod_plan_with, put_estate_with_a_hop, put_prod_and_dr, put_protected_database,
  put_two_databases,
}

with main

test "a workload can only require a site that a recovery link leads to" {
  with_server(() => {
    put_prod_and_dr()
    (prod, dr) = (cluster("prod"), cluster("dr"))
    for (body, site, is_allowed) in [
      (link("recovery", prod, dr), dr, true),
      (link("recovery", host("prod-1"), dr), host("dr-1"), true),
      (link("recovery", dr, prod, two_way: true), host("dr-1"), true),
      (link("recovery", host("dr-1"), host("prod-1"), two_way: true), host("dr-1"), true),
      (link("recovery", dr, prod), dr, false),
      (link("migration", prod, dr, two_way: true), dr, false),
      (link("recovery", prod, host("dr-1")), dr, false),
      (link("recovery", host("prod-1"), prod), prod, false),
      (link("recovery", host("prod-1"), prod), host("prod-1"), false),
    ] {
      put("/links/l", body)
      reply = admin().put("/workloads/w", workload("prod-1", [], site))
      expect if is_allowed { reply.status() == 200 } else { is_refused_for_recovery(reply) }
      _ = admin().delete("/workloads/w")
    }
  })
}

test "no write takes away a workload's recovery site" {
  with_server(() => {
    put_prod_and_dr()
    put("/links/l", link("recovery", cluster("prod"), cluster("dr")))
    put("/workloads/w", workload("prod-1", [], cluster("dr")))
    for reply in [
      admin().delete("/links/l"),
      admin().put("/links/l", link("migration", cluster("prod"), cluster("dr"))),
      admin().put("/hosts/prod-1", `{"cores":8,"cluster":null}`),
      admin().put("/hosts/dr-1", `{"cores":8,"cluster":null}`),
      admin().delete("/hosts/dr-1"),
      admin().put("/workloads/w", workload("dr-1", [], cluster("dr"))),
    ] {
      expect is_refused_for_recovery(reply)
    }

    put("/workloads/w", workload("prod-1", [], host("dr-1")))
    expect is_refused_for_recovery(admin().put("/hosts/dr-1", `{"cores":8,"cluster":null}`))
  })
}

// ## The whole server against the plain version

// The database has its own statement of the recovery rule, so this also shows that it takes the
// changes that the suggestions' tests call safe.
test "every cut and move is refused or priced as the plain version says" {
  set_time_limit(5m)
  var rng = random.new(u64(each(0..12)))
  estate = model.random_estate_with_a_site(edit rng)
  with_server(() => {
    put_estate(estate)
    expect total() == owed(estate)
    for at, saved in estate.links {
      (after, reply) = (model.without_link(estate, at), admin().delete("/links/{saved.name}"))
      if model.has_recovery_sites(after) {
        expect reply.status() == 204 and total() == owed(after)
        put_link_of(estate, at)
      } else {
        expect is_refused_for_recovery(reply)
      }
    }

    for at, saved in estate.workloads {
      for to, target in estate.hosts {
        (after, reply) =
          (model.with_move(estate, at, to), send_workload(estate, saved, target.name))
        expect_judged(reply, after)
        if model.is_allowed(after) { expect total() == owed(after) }
      }

      expect send_workload(estate, saved, estate.hosts[saved.host].name).status() == 200
    }
  })
}

// The database only looks again at the workloads that a write could affect, so each column that the
// rule reads is edited here. An edit that's taken stays, and the next starts from there.
test "an edit is refused just when the plain version would lose a site or use a host that's off" {
  set_time_limit(5m)
  var rng = random.new(u64(each(200..204)))
  with_server(() => {
    var outcomes = Map<(EditKind, Bool), Int>()
    for _ in 0..25 {
      drawn = model.random_estate_with_a_site(edit rng)
      var estate = model.with_awkward_names(edit rng, drawn)
      put_estate(estate)
      for _ in 0..6 {
        for kind in EditKind.all {
          change = model.random_edit(edit rng, estate, kind)
          (after, reply) = (model.with_edit(estate, change), send_edit(estate, change))
          expect_judged(reply, after)
          is_safe = model.is_allowed(after)
          if is_safe { estate = after }
          outcomes.increment((kind, is_safe))
        }

        expect_listed(estate)
        expect admin().get("/bill").body == model_replies.bill(estate)
      }

      delete_estate(estate)
    }

    // Each kind of edit was both taken and refused.
    expect outcomes.size == 2 * EditKind.all.size
  })
}

// ## Plans

const pod_reply: Text =
  `{"total_before":11120.72,"total_after":3920.72,"increase":-7200.00,"products":[`
    + `{"product":"bigdb","cost_before":10400.00,"cost_after":3200.00,"cores_before":104,`
    + `"cores_after":32,"added_hosts":["pod-1","vault-1"],"removed_hosts":["dr-1","prod-1","prod-2"]}]}`

test "anyone who's signed in can preview a plan, and that saves nothing" {
  with_server(() => {
    put_two_databases()
    staff = [add_account("fay", "finance"), add_account("pat", "platform")]
    before = every_record()
    for client in staff {
      expect client.post("/plans/preview", pod_plan()).body == pod_reply
    }

    expect anonymous().post("/plans/preview", pod_plan()).status() == 401
    expect every_record() == before and total() == "11120.72"
  })
}

test "platform staff apply a plan, and get the preview's reply" {
  with_server(() => {
    put_two_databases()
    (fay, pat) = (add_account("fay", "finance"), add_account("pat", "platform"))
    expect apply(anonymous(), pod_plan(), "3920.72").status() == 401
    expect apply(fay, pod_plan(), "3920.72").status() == 403 and total() == "11120.72"
    expect apply(pat, pod_plan(), "3920.72").body == pod_reply and total() == "3920.72"

    again = apply(pat, pod_plan(), "3920.72")
    expect refusal(again) == "not_recorded" and again.text_at("record") == "/links/prod-dr"
  })
}

test "a plan is only saved at the bill that was agreed to" {
  with_server(() => {
    put_two_databases()
    put("/hosts/pod-1", `{"cores":24,"cluster":"pod"}`)
    before = every_record()
    for agreed in ["3920.72", "4720.71", "4720.73", "-4720.72"] {
      expect_bill_changed(apply(admin(), pod_plan(), agreed), "4720.72")
    }

    expect admin().post("/plans/apply", pod_plan()).status() == 400
    for agreed in ["null", "4720.721"] { expect apply(admin(), pod_plan(), agreed).status() == 400 }

    agreed_plan = with_total(pod_plan(), "4720.72")
    expect admin().post("/plans/apply?dry_run=true", agreed_plan).status() == 400
    expect preview(agreed_plan).status() == 400
    expect every_record() == before
    expect apply(admin(), pod_plan(), "4720.72").status() == 200 and total() == "4720.72"
  })
}

test "only the end of a plan is judged, so it can swap a site with its standby" {
  with_server(() => {
    put_two_databases()
    reversed = named("prod-dr", link("recovery", cluster("dr"), cluster("prod")))
    moved = ["orders", "hr"].map(name => named(name, workload("dr-1", ["bigdb"], cluster("prod"))))
    plan = `{"put":{"links":[` + reversed + `],"workloads":[` + moved.join(",") + "]}}"
    expect apply(admin(), plan, "11120.72").body
      == `{"total_before":11120.72,"total_after":11120.72,"increase":0.00,"products":[]}`
    expect admin().get("/workloads").json_at("items")
      == "[{moved[1]},{moved[0]},{`{"name":"post","host":"prod-1","products":["mail"]}`}]"

    labs =
      `{"put":{"hosts":[{"name":"lab","cores":1,"cluster":"lab"}],"clusters":[{"name":"lab"}]}}`
    expect apply(admin(), labs, "11120.72").status() == 200
  })
}

test "with 5,000 hosts, a plan can replace one but not add one" {
  set_time_limit(2m)
  spares: Sql = "insert into host select 'spare-' || n, 1, null from generate_series(1, 4995) n"
  with_server(inserts: [spares], () => {
    put_two_databases()
    over = plan_refusal(`{"put":{"hosts":[{"name":"dr-2","cores":48,"cluster":"dr"}]}}`)
    expect over.body == `{"error":"There can be at most 5,000 hosts.","code":"over_quota"}`

    plan =
      `{"put":{"hosts":[{"name":"dr-2","cores":48,"cluster":"dr"}]},"delete":{"hosts":["dr-1"]}}`
    expect apply(admin(), plan, "12720.72").json_at("products")
      == `[{"product":"bigdb","cost_before":10400.00,"cost_after":12000.00,"cores_before":104,`
        + `"cores_after":120,"added_hosts":["dr-2"],"removed_hosts":["dr-1"]}]`
    expect total() == "12720.72"
  })
}

test "a plan's refusal names the first record that's at fault" {
  with_server(() => {
    put_two_databases()
    expect_plan_refused(pod_plan_with([on_pod("orders")]), "recovery_site_lost", "/workloads/hr")

    forgetful =
      pod_plan_with([on_pod("orders"), `{"name":"hr","host":"pod-1","products":["bigdb"]}`])
    expect_plan_refused(forgetful, "field_left_out", "/workloads/hr")
    expect_left_out(plan_refusal(forgetful), "recovery_site", "cluster dr")
    expect_left_out(
      plan_refusal(`{"put":{"hosts":[{"name":"dr-1","cores":1}]}}`),
      "cluster",
      "cluster dr",
    )
    with_null = pod_plan_with([on_pod("orders"), named("hr", workload("pod-1", ["bigdb"]))])
    expect preview(with_null).body == pod_reply

    without_vault = pod_plan_with(
      [on_pod("orders"), on_pod("hr")],
      `{"links":["prod-dr"],"clusters":["vault"],"hosts":["vault-1"]}`,
    )
    expect_plan_refused(without_vault, "not_recorded", "/links/pod-vault")
    expect_plan_refused(`{"delete":{"hosts":["prod-1"]}}`, "in_use", "/workloads/orders")
    expect_plan_refused(
      `{"delete":{"hosts":["a"],"contracts":["z"]}}`,
      "not_recorded",
      "/contracts/z",
    )
  })
}

test "a plan that's bad input gets 400" {
  with_server(() => {
    put_two_databases()
    too_many = List.filled_by(501, n => "\{\"name\":\"c{n}\"}").join(",")
    prod_dr = named("prod-dr", link("recovery", cluster("prod"), cluster("dr")))
    plans: List<Text> = [
      `{"put":{}}`,
      `{"put":{"clusters":[` + too_many + "]}}",
      `{"put":{"links":[` + prod_dr + `]},"delete":{"links":["prod-dr"]}}`,
      `{"delete":{"accounts":["pat"]}}`,
      `{"delete":{"accounts":["pat"],"hosts":["pod-1"]}}`,
      `{"put":{"hosts":[{"name":"esx-01","cores":0}]}}`,
      `{"put":{"hosts":[{"name":"ESX-01","cores":1}]}}`,
      `{"put":{"hosts":[{"name":"esx-01","cores":1,"clustre":"prod"}]}}`,
      `{"put":{"clusters":[{"name":"lab","hosts":["prod-1"]}]}}`,
    ]

    for plan in plans { expect plan_refusal(plan).status() == 400 }

    loop_link = named("l", link("recovery", host("dr-1"), host("dr-1")))
    looped = plan_refusal(`{"put":{"links":[` + loop_link + "]}}")
    expect looped.status() == 400 and looped.text_at("field") == "put.links[0].to"
  })
}

// A plan that's taken stays, and the next starts from there.
test "each plan is refused, or previewed and saved, as the plain version says" {
  set_time_limit(5m)
  var rng = random.new(u64(each(500..503)))
  with_server(() => {
    var estate = model_plans.empty_estate(), outcomes = Set<Text>()
    for _ in 0..100 {
      changes = model_plans.random_plan(edit rng, estate)
      plan = model_plans.plan_json(changes)
      previewed = preview(plan)
      match model_plans.verdict(estate, changes) {
        :refused(code, record) => {
          expect refusal(previewed) == code and previewed.text_at("record") == record
          applied = apply(admin(), plan, owed(estate))
          expect applied.status() == 409 and applied.body == previewed.body
          outcomes.add(code)
        }
        :leaves(after) => {
          expect previewed.body == model_replies.comparison(estate, after)
          a_cent_less = Money.units(model.cents(after) - 1).text()
          expect_bill_changed(apply(admin(), plan, a_cent_less), owed(after))
          expect apply(admin(), plan, owed(after)).body == previewed.body
          estate = after
          outcomes.add("saved")
        }
      }

      expect_listed(estate)
      expect admin().get("/bill").body == model_replies.bill(estate)
    }

    expect outcomes.size == 6
  })
}

// ## Hosts that are off

test "a host that's off stays in its cluster, and is charged for again once it's on" {
  with_server(() => {
    put_estate_with_a_hop()
    before = every_record()
    put("/hosts/prod-2", `{"cores":64,"cluster":"prod","off":true}`)
    expect total() == "4400.00"
    charged = json.decode<List<ChargedHost>>(admin().get("/bill/bigdb").json_at("hosts"))
    expect charged.map(line => line.host) == ["hop", "lab-1", "prod-1"]
    expect admin().get("/hosts").json_at("items")
      == `[{"name":"hop","cores":4,"off":false},`
        + `{"name":"lab-1","cores":32,"cluster":"lab","off":false},`
        + `{"name":"prod-1","cores":8,"cluster":"prod","off":false},`
        + `{"name":"prod-2","cores":64,"cluster":"prod","off":true},`
        + `{"name":"tiny","cores":2,"off":false}]`

    put("/hosts/prod-2", `{"cores":64,"cluster":"prod","off":false}`)
    expect total() == "10800.00" and every_record() == before
  })
}

test "nothing moves to or through a host that's off, even by a previewed link" {
  with_server(() => {
    put_estate_with_a_hop()
    switch_off("hop")
    expect total() == "7200.00" and admin().get("/links").int_at("items.size") == 2

    to_hop = admin().post("/preview", link("migration", cluster("prod"), host("hop")))
    expect to_hop.json_at("increase") == "0.00" and to_hop.json_at("products") == "[]"
    to_lab = admin().post("/preview", link("migration", cluster("prod"), cluster("lab")))
    expect to_lab.json_at("increase") == "3200.00"
    expect to_lab.json_at("products.0.added_hosts") == `["lab-1"]`
  })
}

test "no workload is suggested to move to a host that's off" {
  with_server(() => {
    put_estate_with_a_hop()
    for (to, saving) in [("tiny", "10600.00"), ("lab-1", "7600.00")] {
      best = admin().get("/suggestions")
      expect best.text_at("suggestions.0.workload") == "orders"
      expect best.text_at("suggestions.0.to_host") == to
      expect best.json_at("suggestions.0.saving") == saving
      switch_off(to)
    }

    expect total() == "7600.00"
    expect admin().get("/suggestions").json_at("suggestions")
      == `[{"action":"move_workload","workload":"orders","from_host":"prod-1","to_host":"hop",`
        + `"saving":7200.00,"total_after":400.00},`
        + `{"action":"cut_link","link":"prod-hop","saving":400.00,"total_after":7200.00}]`
  })
}

test "a two-way link to hosts that are off is no way back, so it doesn't hide a cut" {
  dead_end = each(host("lab-1"), cluster("lab"))
  with_server(() => {
    put_estate_with_a_hop()
    switch_off("lab-1")
    put("/contracts/bigdb", `{"price_per_core":100.00,"counts":["migration"]}`)
    put("/links/prod-lab", link("migration", cluster("prod"), dead_end, two_way: true))
    put("/links/pair", link("migration", host("prod-1"), host("prod-2")))
    expect admin().get("/suggestions").json_at("suggestions.1")
      == `{"action":"cut_link","link":"pair","saving":6400.00,"total_after":1200.00}`
  })
}

test "a plan can empty a host and switch it off" {
  with_server(() => {
    put_estate_with_a_hop()
    plan = `{"put":{"hosts":[{"name":"prod-1","cores":8,"cluster":"prod","off":true}],`
      + `"workloads":[{"name":"orders","host":"prod-2","products":["bigdb"]}]}}`
    previewed = preview(plan)
    expect previewed.json_at("products")
      == `[{"product":"bigdb","cost_before":10800.00,"cost_after":10000.00,"cores_before":108,`
        + `"cores_after":100,"added_hosts":[],"removed_hosts":["prod-1"]}]`
    expect apply(admin(), plan, "10000.00").body == previewed.body and total() == "10000.00"
  })
}

const prod_1_off: Str = `{"cores":8,"cluster":"prod","off":true}`

test "a host with a workload can't be switched off, and one that's off can't be given one" {
  with_server(() => {
    put_estate_with_a_hop()
    put("/hosts/tiny", `{"cores":2,"off":true}`)
    before = every_record()
    expect is_refused_as_off(admin().put("/hosts/prod-1", prod_1_off))
    expect_plan_refused(hosts_plan([named("prod-1", prod_1_off)]), "host_off", "/workloads/orders")

    for (name, body) in [("orders", workload("tiny", ["bigdb"])), ("wiki", workload("tiny", []))] {
      expect is_refused_as_off(admin().put("/workloads/{name}", body))
      plan = `{"put":{"workloads":[` + named(name, body) + "]}}"
      expect_plan_refused(plan, "host_off", "/workloads/{name}")
    }

    expect every_record() == before
  })
}

test "in a plan, a host that's off comes after a record in use, and before a lost recovery site" {
  with_server(() => {
    put_two_databases()
    put_off = `{"put":{"hosts":[` + named("prod-1", prod_1_off) + `]},"delete":`
    expect_plan_refused(put_off + `{"contracts":["mail"]}}`, "in_use", "/workloads/post")
    expect_plan_refused(put_off + `{"links":["prod-dr"]}}`, "host_off", "/workloads/orders")
  })
}

test "switching any host off and on again leaves every record and the bill as they were" {
  set_time_limit(5m)
  var rng = random.new(600)
  with_server(() => {
    for _ in 0..25 {
      estate = model.random_estate_with_a_spare(edit rng)
      put_estate(estate)
      for at, saved in estate.hosts {
        if saved.off { continue }
        after = model.with_switch(estate, at, off: true)
        expect_judged(switch(saved.name, off: true), after)
        if model.is_allowed(after) {
          expect total() == owed(after)
          expect switch(saved.name, off: false).status() == 200
        }

        expect_listed(estate)
        expect admin().get("/bill").body == model_replies.bill(estate)
      }

      delete_estate(estate)
    }
  })
}

test "a recovery site has to keep a host that's on" {
  (site, is_whole_cluster) = each((cluster("dr"), true), (host("dr-1"), false))
  with_server(() => {
    put_protected_database()
    put("/hosts/dr-2", `{"cores":4,"cluster":"dr"}`)
    put("/workloads/orders", workload("prod-1", ["bigdb"], site))
    switch_off("dr-2")
    expect total() == "12000.00"

    before = every_record()
    expect is_refused_for_recovery(switch("dr-1", off: true))
    expect is_refused_for_recovery(
      admin().put("/workloads/new", workload("prod-1", [], host("dr-2")))
    )
    if is_whole_cluster {
      expect is_refused_for_recovery(admin().delete("/hosts/dr-1"))
      expect is_refused_for_recovery(admin().put("/hosts/dr-1", `{"cores":16,"cluster":null}`))
    }

    first_off = `{"name":"dr-1","cores":16,"cluster":"dr","off":true}`
    expect_plan_refused(hosts_plan([first_off]), "recovery_site_lost", "/workloads/orders")
    expect every_record() == before

    swap = hosts_plan([first_off, `{"name":"dr-2","cores":4,"cluster":"dr","off":false}`])
    if is_whole_cluster {
      expect apply(admin(), swap, "10800.00").status() == 200
    } else {
      expect_plan_refused(swap, "recovery_site_lost", "/workloads/orders")
    }
  })
}
