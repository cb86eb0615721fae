// What each role may change and see, one record at a time or in a plan.
import server/access_test { Customer }
import server/scenarios { anonymous }
import server/two_worlds
import /src/main { with_server }
import ./helpers/bodies { cluster, host, link, workload }
import ./helpers/calls { add_account, admin, apply, every_record, total }
import ./helpers/routes { every_put }
import ./helpers/samples { put_prod_and_dr, put_two_databases }

with main

fn set_up_staff(name: Str) -> Customer {
  (pat, fay) = (add_account("{name}-pat", "platform"), add_account("{name}-fay", "finance"))
  new_link = link("recovery", host(name), cluster(name))
  _ = pat.put("/clusters/{name}", "")
  _ = pat.put("/hosts/{name}", `{"cores":2}`)
  _ = pat.put("/hosts/{name}-dr", "\{\"cores\":1,\"cluster\":\"{name}\"}")
  _ = pat.put("/hosts/{name}-spare", `{"cores":2,"off":true}`)
  _ = pat.put("/links/{name}", new_link)
  _ = pat.put("/links/{name}-back", link("migration", cluster(name), host(name)))
  for product in ["{name}-db", "{name}-etl"] {
    _ = fay.put("/contracts/{product}", `{"price_per_core":1,"counts":["recovery"]}`)
  }

  _ = pat.put("/workloads/{name}", workload(name, ["{name}-db", "{name}-etl"], cluster(name)))
  _ = pat.put("/workloads/{name}-2", workload(name, ["{name}-db"], host("{name}-dr")))
  _ = fay.post("/preview", new_link)
  _ = fay.post("/plans/preview", "\{\"delete\":\{\"links\":[\"{name}-back\"]}}")
  spare = "\{\"put\":\{\"clusters\":[\{\"name\":\"{name}-spare\"}]}}"
  _ = apply(pat, spare, total())
  Customer {
    people: [pat, fay],
    staff: [admin()],
    staff_only: ["/accounts/*"],
    refused: [(pat, "PUT DELETE /contracts/*"), (fay, "PUT DELETE /* except /contracts/*")],
  }
}

// This finds each route by itself, including any that's added later. Everyone works for the same
// company, so they share all of the records.
test "each role can only change its own records" {
  set_time_limit(5m)
  access_test.run(with_server, set_up_staff, [:shared("/*")])
}

// The test above doesn't find a working request for every kind of end.
test "only platform staff and admins save a link, whatever its ends" {
  with_server(() => {
    put_prod_and_dr()
    body =
      link("recovery", each(host("prod-1"), cluster("prod")), each(host("dr-1"), cluster("dr")))
    expect anonymous().put("/links/l", body).status() == 401
    expect add_account("fay", "finance").put("/links/l", body).status() == 403
    expect admin().get("/links").json_at("items") == "[]"
    expect add_account("pat", "platform").put("/links/l", body).status() == 200
  })
}

test "only an admin can tell who has an account" {
  set_time_limit(5m)
  two_worlds.run(with_server, worlds => {
    (pat, fay) = (add_account("pat", "platform"), add_account("fay", "finance"))
    _ = worlds.secretly(
      owner: admin(),
      outsiders: [pat, fay, anonymous()],
      () => admin().put("/accounts/auditor", `{"role":"finance"}`),
    )

    // The test can't make up these writes by itself.
    for outsider in [pat, fay, anonymous()] {
      _ = outsider.put("/clusters/auditor", "")
      _ = outsider.put("/hosts/auditor", `{"cores":1}`)
      _ = outsider.put("/links/auditor", link("recovery", host("auditor"), cluster("auditor")))
      _ = outsider.put("/workloads/auditor", workload("auditor", []))
      _ = outsider.put("/hosts/spare", `{"cores":1}`)
      _ = outsider.delete("/hosts/spare")
      _ = outsider.post("/plans/preview", `{"delete":{"workloads":["auditor"]}}`)
      _ = apply(outsider, `{"put":{"clusters":[{"name":"auditor"}]}}`, "0")
    }
  })
}

// ## In a plan

test "only finance staff apply a plan of contracts, and only an admin one that mixes the two" {
  with_server(() => {
    put_two_databases()
    (fay, pat) = (add_account("fay", "finance"), add_account("pat", "platform"))
    mixed = `{"delete":{"contracts":["mail"],"workloads":["post"]}}`
    terms =
      `{"put":{"contracts":[{"product":"bigdb","price_per_core":100.00,"counts":["cluster"]}]}}`
    if each(false, true) {
      for client in [pat, fay] { expect apply(client, mixed, "10400.00").status() == 403 }
      expect apply(admin(), mixed, "10400.00").json_at("products")
        == `[{"product":"mail","cost_before":720.72,"cost_after":0.00,"cores_before":72,`
          + `"cores_after":0,"added_hosts":[],"removed_hosts":["prod-1","prod-2"]}]`
      expect total() == "10400.00"
    } else {
      expect pat.post("/plans/preview", terms).json_at("total_after") == "7920.72"
      expect apply(pat, terms, "7920.72").status() == 403
      expect apply(fay, terms, "7920.72").status() == 200 and total() == "7920.72"
    }
  })
}

test "each kind of change in a plan needs the role that its own route does, after 400 and before 409" {
  with_server(() => {
    put_prod_and_dr()
    (fay, pat) = (add_account("fay", "finance"), add_account("pat", "platform"))
    for route in every_put() {
      (list, key) = route.list_and_key()
      if list == "accounts" { continue }
      rest = if route.body == `{}` { "}" } else { ",{route.body[1..]}" }
      record = "\{\"{key}\":\"spare\"{rest}"
      putting = "\{\"put\":\{\"{list}\":[{record}]}}"
      deleting = "\{\"delete\":\{\"{list}\":[\"spare\"]}}"
      (right, wrong) = if route.least_role() == "finance" { (fay, pat) } else { (pat, fay) }

      before = every_record()
      expect apply(wrong, deleting.replace(`"spare"`, `"spare","spare"`), "0").status() == 400
      expect apply(wrong, deleting, "0").status() == 403
      for plan in [putting, deleting] {
        unchanged = every_record()
        expect apply(wrong, plan, "0").status() == 403 and every_record() == unchanged
        expect apply(right, plan, "0").status() == 200 and every_record() != unchanged
      }

      expect every_record() == before
    }

    // An empty list changes nothing, and so needs no role.
    expect apply(pat, `{"put":{"clusters":[{"name":"a"}],"contracts":[]}}`, "0").status() == 200
  })
}
