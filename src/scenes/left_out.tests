// A write can't remove a cluster or a recovery site, or switch a host on, by leaving a field out.
// races.tests has the same rule for two writes at once.
import json
import random
import server/scenarios { Reply, anonymous }
import /src/estate { Estate, Place }
import /src/main { with_server }
import /src/model { Edit }
import ./helpers/bodies { hosts_plan, named }
import ./helpers/calls { add_account, admin, every_record, put, total }
import ./helpers/drawn { delete_estate, expect_judged, expect_listed, put_estate, send_edit }
import ./helpers/refusals { expect_left_out, is_refused_for_recovery, plan_refusal, refusal }
import ./helpers/routes { every_put }
import ./helpers/samples { put_estate_with_a_hop, put_protected_database, put_small_estate }

with main

test "a workload can't be moved without saying what becomes of its recovery site" {
  with_server(() => {
    put_protected_database()
    reply = admin().put("/workloads/orders", `{"host":"prod-2","products":[]}`)
    expect_left_out(reply, "recovery_site", "cluster dr")
    expect admin().get("/workloads").json_at("items")
      == `[{"name":"orders","host":"prod-1","products":["bigdb"],"recovery_site":{"cluster":"dr"}}]`
    expect admin().get("/suggestions").json_at("suggestions") == "[]"
  })
}

test "null removes a recovery site, which can then be left out" {
  with_server(() => {
    put_protected_database()
    put("/workloads/orders", `{"host":"prod-2","products":["bigdb"],"recovery_site":null}`)
    expect admin().get("/suggestions").json_at("suggestions")
      == `[{"action":"move_workload","workload":"orders","from_host":"prod-2","to_host":"dr-1",`
        + `"saving":10400.00,"total_after":1600.00},`
        + `{"action":"cut_link","link":"prod-dr","saving":1600.00,"total_after":10400.00}]`

    put("/workloads/orders", `{"host":"prod-2","products":["bigdb"]}`)
  })
}

test "a host only leaves its cluster, and the bill, if the request says null" {
  with_server(() => {
    put_protected_database()
    expect_left_out(admin().put("/hosts/prod-2", `{"cores":96}`), "cluster", "cluster prod")
    expect total() == "12000.00"
    put("/hosts/prod-2", `{"cores":96,"cluster":"prod"}`)
    expect total() == "15200.00"
    put("/hosts/prod-2", `{"cores":96,"cluster":null}`)
    expect total() == "5600.00"
  })
}

test "a host that's off has to say whether it still is, after saying its cluster" {
  with_server(() => {
    put_estate_with_a_hop()
    expect admin().put("/hosts/prod-2", `{"cores":64,"cluster":"prod","off":true}`).body
      == `{"name":"prod-2","cores":64,"cluster":"prod","off":true}`

    before = every_record()
    for (body, field) in [
      (`{"cores":96,"cluster":"prod"}`, "off"),
      (`{"cores":96,"cluster":null}`, "off"),
      (`{"cores":96,"cluster":"nowhere"}`, "off"),
      (`{"cores":96}`, "cluster"),
      (`{"cores":96,"off":true}`, "cluster"),
    ] {
      (alone, planned) =
        (admin().put("/hosts/prod-2", body), plan_refusal(hosts_plan([named("prod-2", body)])))
      for reply in [alone, planned] {
        expect refusal(reply) == "field_left_out" and reply.text_at("field") == field
      }

      expect planned.text_at("record") == "/hosts/prod-2"
      expect planned.text_at("error") == alone.text_at("error")
    }

    expect admin().put("/hosts/prod-2", `{"cores":96,"cluster":"prod"}`).text_at("error")
      == "off: was left out, but is saved as true. Send it again, or false to switch the host on."

    for value in ["null", `"yes"`, `"true"`, "0", "1", "[]"] {
      body = `{"cores":96,"cluster":"prod","off":` + value + "}"
      expect admin().put("/hosts/prod-2", body).status() == 400
      expect plan_refusal(hosts_plan([named("prod-2", body)])).status() == 400
    }

    expect every_record() == before
  })
}

test "a plan gets the same refusal as a PUT, with the first record that leaves a field out" {
  with_server(() => {
    put_small_estate()
    body = `{"host":"a","products":["db"]}`
    fields =
      `{"error":"recovery_site: was left out, but is saved as host b. Send it again, or null to `
        + `remove it.","code":"field_left_out","field":"recovery_site"`
    alone = admin().put("/workloads/orders", body)
    expect alone.status() == 409 and alone.body == fields + "}"

    orders = `{"put":{"workloads":[` + named("orders", body) + "]"
    planned = plan_refusal(orders + "}}")
    expect planned.status() == 409 and planned.body == fields + `,"record":"/workloads/orders"}`

    both = plan_refusal(orders + `,"hosts":[{"name":"spare","cores":2}]}}`)
    expect refusal(both) == "field_left_out"
    expect both.text_at("field") == "off" and both.text_at("record") == "/hosts/spare"
  })
}

test "a field that's left out is refused after 400, 401 and 403, and before any other 409" {
  with_server(() => {
    put_protected_database()
    expect_left_out(admin().put("/hosts/prod-1", `{"cores":8}`), "cluster", "cluster prod")
    expect is_refused_for_recovery(admin().put("/hosts/prod-1", `{"cores":8,"cluster":null}`))
    expect admin().put("/hosts/prod-1", `{"cores":0}`).status() == 400
    expect anonymous().put("/hosts/prod-1", `{"cores":8}`).status() == 401
    expect add_account("fay", "finance").put("/hosts/prod-1", `{"cores":8}`).status() == 403

    for body in [`{"host":"nowhere","products":[]}`, `{"host":"prod-1","products":["crm"]}`] {
      expect_left_out(admin().put("/workloads/orders", body), "recovery_site", "cluster dr")
    }
  })
}

test "a record that's new, or has no cluster or site, can leave the field out" {
  with_server(() => {
    put_protected_database()
    expect admin().put("/hosts/solo", `{"cores":4}`).body == `{"name":"solo","cores":4,"off":false}`
    expect admin().put("/hosts/solo", `{"cores":6}`).body == `{"name":"solo","cores":6,"off":false}`
    for _ in 0..2 {
      expect admin().put("/workloads/wiki", `{"host":"solo","products":[]}`).body
        == `{"name":"wiki","host":"solo","products":[]}`
    }
  })
}

// Each way to leave out some of an object's members, beginning with leaving out none.
fn every_subset(members: List<(Text, Text)>) -> List<Text> {
  var subsets: List<List<Text>> = [[]]
  for (name, value) in members {
    subsets = subsets.map(kept => kept + ["{json.quote(name)}:{value}"]) + subsets
  }

  subsets.map(kept => "\{{kept.join(",")}}")
}

// This finds each field by itself, including any that's added later.
test "a record that's listed can be put back whole, but not with any of its fields left out" {
  with_server(() => {
    put_protected_database()
    put("/hosts/spare", `{"cores":4,"cluster":"prod","off":true}`)
    _ = add_account("pat", "platform")
    before = every_record()
    for route in every_put() {
      (list, key) = route.list_and_key()
      listed = json.parse(admin().get("/{list}").body)
      expect listed.at("items").items().count() > 0
      for record in listed.at("items").items() {
        var path = "", members = List<(Text, Text)>()
        for member in record.entries() {
          if key == member.name {
            path = "/{list}/{member.value.text()}"
          } else {
            members.push((member.name, member.value.json()))
          }
        }

        // A host that's on needn't say so.
        bodies = every_subset(members)
        whole = [bodies[0], bodies[0].replace(`,"off":false`, "")]
        for body in bodies {
          status = admin().put(path, body).status()
          expect every_record() == before
          expect if whole.has(body) { status == 200 } else { status is 400 | 409 }
        }
      }
    }
  })
}

// Sends a host or a workload that has no place, and leaves that field out.
fn send_edit_without_a_place(estate: Estate, change: Edit) -> Reply {
  match change {
    :host(_, saved) =>
      admin().put("/hosts/{saved.name}", "\{\"cores\":{saved.cores},\"off\":{saved.off}}")
    :link(_, _) => panic("a link has no field to leave out")
    :workload(_, saved) => {
      products: List<Text> = saved.products.map(at => estate.contracts[at].product)
      body = json.object().put("host", estate.hosts[saved.host].name).put("products", products)
      admin().put("/workloads/{saved.name}", body.finish())
    }
  }
}

fn place_in_words(estate: Estate, place: Place) -> Text {
  match place {
    :host(at) => "host {estate.hosts[at].name}"
    :cluster(at) => "cluster {estate.clusters[at]}"
  }
}

test "leaving a place out is refused just when one is saved, and null removes it if that's safe" {
  set_time_limit(5m)
  var rng = random.new(400)
  with_server(() => {
    var outcomes = Set<(Text, Text)>()
    for _ in 0..25 {
      drawn = model.random_estate_with_a_site(edit rng)
      var estate = model.with_awkward_names(edit rng, drawn)
      put_estate(estate)
      for _ in 0..8 {
        change = model.random_edit_without_a_place(edit rng, estate)
        (after, reply) =
          (model.with_edit(estate, change), send_edit_without_a_place(estate, change))
        field = if change is :host(_, _) { "cluster" } else { "recovery_site" }
        if model.place_at_stake(estate, change) is some(place) {
          expect_left_out(reply, field, place_in_words(estate, place))
          expect_listed(estate)
          outcomes.add((field, if place is :host(_) { "a host" } else { "a cluster" }))

          expect_judged(send_edit(estate, change), after)
        } else {
          expect_judged(reply, after)
          outcomes.add((field, "nothing"))
        }

        if model.is_allowed(after) { estate = after }
        expect_listed(estate)
      }

      delete_estate(estate)
    }

    // Each field was left out with nothing saved, and with each kind of place that it can hold.
    expect outcomes.size == 5
  })
}
