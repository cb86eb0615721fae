// A host that's off isn't charged for, moved through or given a workload. left_out.tests has the
// rule on its field, and recovery_sites.tests that on a site's last host.
import json
import random
import server/scenarios
import /src/main { with_server }
import /src/model
import /src/model_replies
import ./helpers/bodies { ChargedHost, cluster, host, hosts_plan, link, named, workload }
import ./helpers/calls { admin, apply, every_record, preview, put, switch, switch_off, total }
import ./helpers/drawn { delete_estate, expect_judged, expect_listed, owed, put_estate }
import ./helpers/refusals { expect_plan_refused, is_refused_as_off }
import ./helpers/samples { put_estate_with_a_hop, put_two_databases }

with main

test "a host that's off stays in its cluster, and is charged for again once it's on" {
  with_server(() => {
    put_estate_with_a_hop()
    before = every_record()
    put("/hosts/prod-2", `{"cores":64,"cluster":"prod","off":true}`)
    expect total() == "4400.00"
    charged = json.decode<List<ChargedHost>>(admin().get("/bill/bigdb").json_at("hosts"))
    expect charged.map(line => line.host) == ["hop", "lab-1", "prod-1"]
    expect admin().get("/hosts").json_at("items")
      == `[{"name":"hop","cores":4,"off":false},`
        + `{"name":"lab-1","cores":32,"cluster":"lab","off":false},`
        + `{"name":"prod-1","cores":8,"cluster":"prod","off":false},`
        + `{"name":"prod-2","cores":64,"cluster":"prod","off":true},`
        + `{"name":"tiny","cores":2,"off":false}]`

    put("/hosts/prod-2", `{"cores":64,"cluster":"prod","off":false}`)
    expect total() == "10800.00" and every_record() == before
  })
}

test "nothing moves to or through a host that's off, even by a previewed link" {
  with_server(() => {
    put_estate_with_a_hop()
    switch_off("hop")
    expect total() == "7200.00" and admin().get("/links").int_at("items.size") == 2

    to_hop = admin().post("/preview", link("migration", cluster("prod"), host("hop")))
    expect to_hop.json_at("increase") == "0.00" and to_hop.json_at("products") == "[]"
    to_lab = admin().post("/preview", link("migration", cluster("prod"), cluster("lab")))
    expect to_lab.json_at("increase") == "3200.00"
    expect to_lab.json_at("products.0.added_hosts") == `["lab-1"]`
  })
}

test "no workload is suggested to move to a host that's off" {
  with_server(() => {
    put_estate_with_a_hop()
    for (to, saving) in [("tiny", "10600.00"), ("lab-1", "7600.00")] {
      best = admin().get("/suggestions")
      expect best.text_at("suggestions.0.workload") == "orders"
      expect best.text_at("suggestions.0.to_host") == to
      expect best.json_at("suggestions.0.saving") == saving
      switch_off(to)
    }

    expect total() == "7600.00"
    expect admin().get("/suggestions").json_at("suggestions")
      == `[{"action":"move_workload","workload":"orders","from_host":"prod-1","to_host":"hop",`
        + `"saving":7200.00,"total_after":400.00},`
        + `{"action":"cut_link","link":"prod-hop","saving":400.00,"total_after":7200.00}]`
  })
}

test "a two-way link to hosts that are off is no way back, so it doesn't hide a cut" {
  dead_end = each(host("lab-1"), cluster("lab"))
  with_server(() => {
    put_estate_with_a_hop()
    switch_off("lab-1")
    put("/contracts/bigdb", `{"price_per_core":100.00,"counts":["migration"]}`)
    put("/links/prod-lab", link("migration", cluster("prod"), dead_end, two_way: true))
    put("/links/pair", link("migration", host("prod-1"), host("prod-2")))
    expect admin().get("/suggestions").json_at("suggestions.1")
      == `{"action":"cut_link","link":"pair","saving":6400.00,"total_after":1200.00}`
  })
}

test "a plan can empty a host and switch it off" {
  with_server(() => {
    put_estate_with_a_hop()
    plan = `{"put":{"hosts":[{"name":"prod-1","cores":8,"cluster":"prod","off":true}],`
      + `"workloads":[{"name":"orders","host":"prod-2","products":["bigdb"]}]}}`
    previewed = preview(plan)
    expect previewed.json_at("products")
      == `[{"product":"bigdb","cost_before":10800.00,"cost_after":10000.00,"cores_before":108,`
        + `"cores_after":100,"added_hosts":[],"removed_hosts":["prod-1"]}]`
    expect apply(admin(), plan, "10000.00").body == previewed.body and total() == "10000.00"
  })
}

const prod_1_off: Str = `{"cores":8,"cluster":"prod","off":true}`

test "a host with a workload can't be switched off, and one that's off can't be given one" {
  with_server(() => {
    put_estate_with_a_hop()
    put("/hosts/tiny", `{"cores":2,"off":true}`)
    before = every_record()
    expect is_refused_as_off(admin().put("/hosts/prod-1", prod_1_off))
    expect_plan_refused(hosts_plan([named("prod-1", prod_1_off)]), "host_off", "/workloads/orders")

    for (name, body) in [("orders", workload("tiny", ["bigdb"])), ("wiki", workload("tiny", []))] {
      expect is_refused_as_off(admin().put("/workloads/{name}", body))
      plan = `{"put":{"workloads":[` + named(name, body) + "]}}"
      expect_plan_refused(plan, "host_off", "/workloads/{name}")
    }

    expect every_record() == before
  })
}

test "in a plan, a host that's off comes after a record in use, and before a lost recovery site" {
  with_server(() => {
    put_two_databases()
    put_off = `{"put":{"hosts":[` + named("prod-1", prod_1_off) + `]},"delete":`
    expect_plan_refused(put_off + `{"contracts":["mail"]}}`, "in_use", "/workloads/post")
    expect_plan_refused(put_off + `{"links":["prod-dr"]}}`, "host_off", "/workloads/orders")
  })
}

test "switching any host off and on again leaves every record and the bill as they were" {
  set_time_limit(5m)
  var rng = random.new(600)
  with_server(() => {
    for _ in 0..25 {
      estate = model.random_estate_with_a_spare(edit rng)
      put_estate(estate)
      for at, saved in estate.hosts {
        if saved.off { continue }
        after = model.with_switch(estate, at, off: true)
        expect_judged(switch(saved.name, off: true), after)
        if model.is_allowed(after) {
          expect total() == owed(after)
          expect switch(saved.name, off: false).status() == 200
        }

        expect_listed(estate)
        expect admin().get("/bill").body == model_replies.bill(estate)
      }

      delete_estate(estate)
    }
  })
}
