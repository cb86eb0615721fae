// Putting, listing and deleting each kind of record.
import server/scenarios { anonymous }
import server/test_db
import /src/main { with_server }
import ./helpers/bodies { cluster, host, link, named, workload }
import ./helpers/calls { add_account, admin, put }
import ./helpers/refusals { plan_refusal, refusal }
import ./helpers/samples { put_small_estate }

with main

test "a cluster is recorded once, however often it's put" {
  with_server(() => {
    expect anonymous().put("/clusters/prod", "").status() == 401
    for _ in 0..2 {
      expect admin().put("/clusters/prod", "").body == `{"name":"prod"}`
    }

    expect admin().put("/clusters/Prod", "").status() == 404
    expect test_db.rows("select name from cluster").size == 1
  })
}

test "hosts are replaced by name, listed a page at a time, and deleted" {
  with_server(() => {
    put("/clusters/prod", "")
    put("/hosts/b", `{"cores":8,"cluster":"prod"}`)
    put("/hosts/a", `{"cores":4,"cluster":"prod"}`)
    put("/hosts/a", `{"cores":16,"cluster":null}`)

    first = admin().get("/hosts?limit=1")
    expect first.json_at("items") == `[{"name":"a","cores":16,"off":false}]`
    expect admin().get("/hosts?after={first.text_at("next")}").json_at("items")
      == `[{"name":"b","cores":8,"cluster":"prod","off":false}]`

    expect admin().delete("/hosts/b").status() == 204 and admin().delete("/hosts/b").status() == 404
    expect admin().delete("/clusters/prod").status() == 204
    expect admin().get("/clusters").int_at("items.size") == 0
  })
}

test "a page has 500 items by default, and its limit can be 1 to 500" {
  with_server(() => {
    put_small_estate()
    for n in 0..=500 { put("/clusters/c{n.zero_pad(3)}", "") }
    first = admin().get("/clusters")
    expect first.int_at("items.size") == 500 and first.text_at("items.499.name") == "c499"
    expect admin().get("/clusters?after={first.text_at("next")}").json_at("items")
      == `[{"name":"c500"},{"name":"prod"}]`
    expect admin().get("/clusters?limit=500").body == first.body
    for limit in [0, 501] {
      expect admin().get("/clusters?limit={limit}").status() == 400
    }
  })
}

test "a host needs cores, and its cluster has to exist for as long as it does" {
  with_server(() => {
    for body in [`{}`, `{"cores":0}`, `{"cores":10001}`, `{"cores":1,"clustre":"prod"}`] {
      expect admin().put("/hosts/a", body).status() == 400
    }

    expect refusal(admin().put("/hosts/a", `{"cores":1,"cluster":"prod"}`)) == "not_recorded"
    put("/clusters/prod", "")
    put("/hosts/a", `{"cores":1,"cluster":"prod"}`)
    expect refusal(admin().delete("/clusters/prod")) == "in_use"
  })
}

test "a link joins two different places that exist" {
  with_server(() => {
    put("/clusters/a", "")
    put("/hosts/a", `{"cores":1}`)
    expect admin().put("/links/l", link("cluster", host("a"), cluster("a"))).status() == 400
    expect admin().put("/links/l", link("recovery", host("a"), host("a"))).status() == 400
    expect refusal(admin().put("/links/l", link("recovery", host("a"), host("b"))))
      == "not_recorded"

    put("/links/l", link("recovery", host("a"), cluster("a")))
    put("/links/l", link("migration", cluster("a"), host("a"), two_way: true))
    expect admin().get("/links").json_at("items")
      == `[{"name":"l","kind":"migration","from":{"cluster":"a"},"to":{"host":"a"},"two_way":true}]`

    expect refusal(admin().delete("/hosts/a")) == "in_use"
    expect admin().delete("/links/l").status() == 204 and admin().delete("/hosts/a").status() == 204
  })
}

test "a link's kind is checked before its ends, in a PUT, a preview and a plan" {
  with_server(() => {
    put_small_estate()
    (good, bad) = (
      link("migration", host("b"), cluster("prod"), two_way: true),
      link("cluster", host("a"), host("a")),
    )
    for reply in [admin().put("/links/l", bad), admin().post("/preview", bad)] {
      expect reply.status() == 400
      expect reply.body == `{"error":"kind: must be migration or recovery","field":"kind"}`
    }

    planned = plan_refusal(`{"put":{"links":[` + "{named("k", good)},{named("l", bad)}]}}")
    expect planned.status() == 400 and planned.text_at("field") == "put.links[1].kind"
    expect admin().put("/links/l", good).body
      == `{"name":"l","kind":"migration","from":{"host":"b"},"to":{"cluster":"prod"},"two_way":true}`
  })
}

test "finance staff enter a contract, whose price is never rounded" {
  with_server(() => {
    (fay, pat) = (add_account("fay", "finance"), add_account("pat", "platform"))
    terms = `{"price_per_core":19.99,"counts":["recovery","cluster","recovery"]}`
    expect pat.put("/contracts/db", terms).status() == 403
    expect fay.put("/contracts/db", terms).status() == 200
    expect pat.get("/contracts").json_at("items")
      == `[{"product":"db","price_per_core":19.99,"counts":["cluster","recovery"]}]`

    for price in ["19.999", "-0.01", "1000000.01"] {
      expect fay.put("/contracts/db", terms.replace("19.99", price)).status() == 400
    }

    expect fay.put("/contracts/db", `{"price_per_core":1}`).status() == 400
    expect pat.delete("/contracts/db").status() == 403
    expect fay.delete("/contracts/db").status() == 204
  })
}

test "a workload is saved with all of its installations, or not at all" {
  with_server(() => {
    put("/hosts/h", `{"cores":1}`)
    for product in ["db", "etl"] {
      put("/contracts/{product}", `{"price_per_core":1,"counts":[]}`)
    }

    put("/workloads/w", workload("h", ["etl", "db", "etl"]))
    expect refusal(admin().put("/workloads/w", workload("h", ["db", "crm"]))) == "not_recorded"
    expect admin().get("/workloads").json_at("items")
      == `[{"name":"w","host":"h","products":["db","etl"]}]`

    put("/workloads/w", workload("h", ["db"]))
    expect admin().delete("/contracts/etl").status() == 204
    expect refusal(admin().delete("/contracts/db")) == "in_use"
    expect admin().delete("/workloads/w").status() == 204
    expect admin().delete("/contracts/db").status() == 204
  })
}
