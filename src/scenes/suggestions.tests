// Which cuts and moves are suggested, in what order, and what each says.
import random
import server/scenarios
import /src/main { with_server }
import /src/model
import /src/model_replies
import ./helpers/bodies { cluster, host, link, workload }
import ./helpers/calls { admin, put, total }
import ./helpers/drawn { delete_estate, put_estate }
import ./helpers/samples {
  put_contract, put_sample_estate, put_small_estate, put_wiki_and_its_site,
}

with main

test "a suggested cut saves what it says, and a link that recovery needs isn't suggested" {
  with_server(() => {
    put_sample_estate()
    expect admin().get("/suggestions").body
      == `{"total":25602.56,"suggestions":[`
        + `{"action":"cut_link","link":"lab-prod","saving":20002.00,"total_after":5600.56}]}`

    expect admin().delete("/links/lab-prod").status() == 204
    expect total() == "5600.56"
    expect admin().get("/suggestions").int_at("suggestions.size") == 0

    // One host is enough of a site, and has a link of its own.
    put("/workloads/orders", workload("prod-1", ["db"], host("dr-1")))
    put("/links/narrow", link("recovery", host("prod-1"), host("dr-1")))
    put_contract(`"recovery"`)
    expect admin().get("/suggestions").json_at("suggestions")
      == `[{"action":"cut_link","link":"prod-dr","saving":800.08,"total_after":1600.16}]`

    // A workload with no licensed product needs its site as much as any other.
    put("/workloads/wiki", workload("prod-2", [], cluster("dr")))
    expect admin().get("/suggestions").int_at("suggestions.size") == 0
  })
}

test "a workload is moved to a cheaper host only if that keeps its recovery site" {
  with_server(() => {
    put_sample_estate()

    // The site itself would be cheapest, and then the lone host, which has no way to the site.
    expect admin().get("/suggestions").int_at("suggestions.size") == 1

    put("/links/lone-dr", link("recovery", host("lone"), cluster("dr")))
    expect admin().get("/suggestions").int_at("suggestions.size") == 2
    expect admin().get("/suggestions?limit=1").json_at("suggestions")
      == `[{"action":"move_workload","workload":"orders","from_host":"prod-1","to_host":"lone",`
        + `"saving":23802.38,"total_after":1800.18}]`

    put("/workloads/orders", workload("lone", ["db"], cluster("dr")))
    expect total() == "1800.18"
    expect admin().get("/suggestions").int_at("suggestions.size") == 0
  })
}

test "a move's saving counts every product, and the hosts that other installations still reach" {
  with_server(() => {
    put_sample_estate()
    put("/contracts/etl", `{"price_per_core":1,"counts":[]}`)
    put("/workloads/stock", workload("lab-1", ["db", "etl"]))

    // The lone host would save 6.00 more on etl, but add 200.02 for db.
    expect admin().get("/suggestions").json_at("suggestions")
      == `[{"action":"move_workload","workload":"stock","from_host":"lab-1","to_host":"dr-1",`
        + `"saving":192.00,"total_after":25610.56,"to_site_of":"orders"}]`
  })
}

test "equal savings go to cuts before moves, and then by name, as do equally cheap hosts" {
  with_server(() => {
    for name in ["spare-2", "spare-1"] { put("/hosts/{name}", `{"cores":1}`) }
    for name in ["b", "a"] {
      put("/hosts/{name}", `{"cores":1}`)
      put("/hosts/{name}-big", `{"cores":8}`)
      put("/links/to-{name}", link("migration", host(name), host("{name}-big")))
      put("/contracts/{name}", `{"price_per_core":1,"counts":["migration"]}`)
      put("/workloads/{name}", workload(name, [name]))
    }

    reply = admin().get("/suggestions")
    expect reply.int_at("suggestions.size") == 4
    for n in 0..4 { expect reply.json_at("suggestions.{n}.saving") == "8.00" }
    for n, name in ["a", "b"] {
      expect reply.text_at("suggestions.{n}.link") == "to-{name}"
      expect reply.text_at("suggestions.{n + 2}.workload") == name
      expect reply.text_at("suggestions.{n + 2}.to_host") == "spare-1"
    }
  })
}

test "there are 20 suggestions by default, and the limit can be 1 to 100" {
  with_server(() => {
    put_small_estate()
    for n in 1..=21 {
      put("/hosts/x{n}", "\{\"cores\":{10 + n}}")
      put("/links/x{n}", link("migration", host("a"), host("x{n}")))
    }

    expect total() == "45300.00"
    for (query, count) in [("", 20), ("?limit=100", 21)] {
      reply = admin().get("/suggestions{query}")
      expect reply.int_at("suggestions.size") == count
      for at in 0..count {
        expect reply.text_at("suggestions.{at}.link") == "x{21 - at}"
        expect reply.json_at("suggestions.{at}.saving") == "{3_100 - 100 * at}.00"
      }
    }

    for limit in [0, 101] {
      expect admin().get("/suggestions?limit={limit}").status() == 400
    }
  })
}

// ## Moves onto a recovery site

// `more` is what follows the move's other fields.
fn expect_only_move_to_b_dr(saving: Str, total_after: Str, more: Str = "") {
  expect admin().get("/suggestions").json_at("suggestions")
    == `[{"action":"move_workload","workload":"orders","from_host":"a","to_host":"b-dr",`
      + "\"saving\":{saving},\"total_after\":{total_after}{more}}]"
}

test "a move onto a required recovery site names the first workload that requires it" {
  with_server(() => {
    put_wiki_and_its_site()
    expect_only_move_to_b_dr("6000.00", "400.00", `,"to_site_of":"wiki"`)
    put("/workloads/blog", workload("b", [], host("b-dr")))
    expect_only_move_to_b_dr("6000.00", "400.00", `,"to_site_of":"blog"`)
    for name in ["wiki", "blog"] { put("/workloads/{name}", workload("b", [])) }
    expect_only_move_to_b_dr("6000.00", "400.00")
  })
}

test "a move into a cluster that's a recovery site says so, but not if only its other host is one" {
  with_server(() => {
    put_wiki_and_its_site()
    put("/clusters/dr", "")
    put("/hosts/b-dr", `{"cores":4,"cluster":"dr"}`)
    put("/hosts/dr-2", `{"cores":8,"cluster":"dr"}`)
    put("/links/r", link("recovery", host("b"), cluster("dr")))
    put("/workloads/wiki", workload("b", [], cluster("dr")))
    expect_only_move_to_b_dr("5200.00", "1200.00", `,"to_site_of":"wiki"`)
    put("/workloads/wiki", workload("b", [], host("dr-2")))
    expect_only_move_to_b_dr("5200.00", "1200.00")
  })
}

// Few of the estates above have such a move.
test "a move onto a site that several workloads require is reported as the plain version says" {
  var rng = random.new(700)
  with_server(() => {
    for _ in 0..20 {
      estate = model.random_estate_with_a_move_onto_a_site(edit rng)
      put_estate(estate)
      expect admin().get("/suggestions").body == model_replies.suggestions(estate, 20)
      delete_estate(estate)
    }
  })
}
