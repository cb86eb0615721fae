// These tests run the real server beside an empty database, on a simulated network and clock.
import json { Json }
import random
import sql
import server/scenarios { Reply, anonymous, kill, start }
import ./estate { Estate, Money }
import ./model { EditKind }
import ./model_plans
import ./model_replies
import ./scenes/helpers/bodies { cluster, host, hosts_plan, link, named, with_total, workload }
import ./scenes/helpers/calls {
  add_account, admin, apply, delete, every_record, preview, put, switch, switch_off, total,
}
import ./scenes/helpers/drawn {
  delete_estate, expect_judged, expect_listed, link_json, owed, put_estate, put_link_of, send_edit,
  send_link, send_workload,
}
import ./scenes/helpers/refusals {
  expect_bill_changed, expect_left_out, expect_plan_refused, is_refused_as_off,
  is_refused_for_recovery, plan_refusal, refusal,
}
import ./scenes/helpers/samples {
  on_pod, pod_plan, pod_plan_with, put_contract, put_estate_with_a_hop, put_prod_and_dr,
  put_protected_database, put_sample_estate, put_two_databases, put_wiki_and_its_site,
}

with main

test "a workload can only require a site that a recovery link leads to" {
  with_server(() => {
    put_prod_and_dr()
    (prod, dr) = (cluster("prod"), cluster("dr"))
    for (body, site, is_allowed) in [
      (link("recovery", prod, dr), dr, true),
      (link("recovery", host("prod-1"), dr), host("dr-1"), true),
      (link("recovery", dr, prod, two_way: true), host("dr-1"), true),
      (link("recovery", host("dr-1"), host("prod-1"), two_way: true), host("dr-1"), true),
      (link("recovery", dr, prod), dr, false),
      (link("migration", prod, dr, two_way: true), dr, false),
      (link("recovery", prod, host("dr-1")), dr, false),
      (link("recovery", host("prod-1"), prod), prod, false),
      (link("recovery", host("prod-1"), prod), host("prod-1"), false),
    ] {
      put("/links/l", body)
      reply = admin().put("/workloads/w", workload("prod-1", [], site))
      expect if is_allowed { reply.status() == 200 } else { is_refused_for_recovery(reply) }
      _ = admin().delete("/workloads/w")
    }
  })
}

test "no write takes away a workload's recovery site" {
  with_server(() => {
    put_prod_and_dr()
    put("/links/l", link("recovery", cluster("prod"), cluster("dr")))
    put("/workloads/w", workload("prod-1", [], cluster("dr")))
    for reply in [
      admin().delete("/links/l"),
      admin().put("/links/l", link("migration", cluster("prod"), cluster("dr"))),
      admin().put("/hosts/prod-1", `{"cores":8,"cluster":null}`),
      admin().put("/hosts/dr-1", `{"cores":8,"cluster":null}`),
      admin().delete("/hosts/dr-1"),
      admin().put("/workloads/w", workload("dr-1", [], cluster("dr"))),
    ] {
      expect is_refused_for_recovery(reply)
    }

    put("/workloads/w", workload("prod-1", [], host("dr-1")))
    expect is_refused_for_recovery(admin().put("/hosts/dr-1", `{"cores":8,"cluster":null}`))
  })
}

// ## Bills

test "one small database is charged for hundreds of cores, even after a restart" {
  with_server(() => {
    expect admin().get("/bill").body == `{"total":0.00,"products":[]}`
    put_sample_estate()
    kill()
    start([])
    expect admin().get("/bill").body
      == `{"total":25602.56,"products":[{"product":"db","price_per_core":100.01,`
        + `"installed_cores":8,"charged_cores":256,"cost":25602.56}]}`
  })
}

test "only the kinds of link that a contract counts are followed" {
  with_server(() => {
    put_sample_estate()
    for (counts, cores) in [
      ("", 8),
      (`"cluster"`, 40),
      (`"recovery"`, 24),
      (`"cluster","recovery"`, 56),
      (`"migration"`, 240),  // It can come back from the lab to any host of its cluster.
    ] {
      put_contract(counts)
      expect admin().get("/bill").int_at("products.0.charged_cores") == cores
    }
  })
}

test "a host is charged once for each product, however many installations reach it" {
  with_server(() => {
    put_sample_estate()
    put("/workloads/stock", workload("prod-1", ["db"]))
    put("/workloads/trial", workload("lab-1", ["db"]))
    expect total() == "25602.56"
    expect admin().get("/bill").int_at("products.0.installed_cores") == 208

    put("/contracts/etl", `{"price_per_core":1,"counts":["cluster"]}`)
    expect total() == "25602.56"
    put("/workloads/stock", workload("prod-1", ["db", "etl"]))
    expect total() == "25642.56"
  })
}

test "a product's bill says how each host is reached" {
  with_server(() => {
    put_sample_estate()
    reply = admin().get("/bill/db")
    expect reply.json_at("cost") == "25602.56" and reply.int_at("hosts.size") == 5
    expect reply.json_at("hosts.2")
      == `{"host":"lab-1","cores":200,"cost":20002.00,"workload":"orders",`
        + `"reached_by":{"link":"lab-prod"},"from_host":"prod-1"}`
    expect reply.json_at("hosts.3")
      == `{"host":"prod-1","cores":8,"cost":800.08,"workload":"orders","reached_by":"installation"}`
    expect reply.json_at("hosts.4.reached_by") == `{"cluster":"prod"}`
    expect admin().get("/bill/crm").status() == 404
  })
}

test "a preview saves nothing, and shows the bill that the link then gives" {
  with_server(() => {
    put_sample_estate()
    put("/contracts/etl", `{"price_per_core":1,"counts":["recovery"]}`)
    put("/workloads/loader", workload("dr-1", ["etl"]))
    new_link = link("migration", cluster("dr"), host("lone"))
    expect add_account("fay", "finance").post("/preview", new_link).body
      == `{"total_before":25610.56,"total_after":25810.58,"increase":200.02,"products":`
        + `[{"product":"db","increase":200.02,"added_cores":2,"added_hosts":["lone"]}]}`

    expect total() == "25610.56"
    put("/links/new", new_link)
    expect total() == "25810.58"
    expect admin().post("/preview", new_link).json_at("increase") == "0.00"
  })
}

test "a preview follows a link's direction, and refuses a link that couldn't be saved" {
  with_server(() => {
    put_sample_estate()
    for (two_way, increase) in [(false, "0.00"), (true, "200.02")] {
      new_link = link("recovery", host("lone"), cluster("dr"), two_way)
      expect admin().post("/preview", new_link).json_at("increase") == increase
    }

    expect admin().post("/preview", link("cluster", host("lone"), cluster("dr"))).status() == 400
    expect refusal(admin().post("/preview", link("recovery", host("dr"), cluster("dr"))))
      == "not_recorded"
  })
}

// ## Suggestions

test "a suggested cut saves what it says, and a link that recovery needs isn't suggested" {
  with_server(() => {
    put_sample_estate()
    expect admin().get("/suggestions").body
      == `{"total":25602.56,"suggestions":[`
        + `{"action":"cut_link","link":"lab-prod","saving":20002.00,"total_after":5600.56}]}`

    expect admin().delete("/links/lab-prod").status() == 204
    expect total() == "5600.56"
    expect admin().get("/suggestions").int_at("suggestions.size") == 0

    // One host is enough of a site, and has a link of its own.
    put("/workloads/orders", workload("prod-1", ["db"], host("dr-1")))
    put("/links/narrow", link("recovery", host("prod-1"), host("dr-1")))
    put_contract(`"recovery"`)
    expect admin().get("/suggestions").json_at("suggestions")
      == `[{"action":"cut_link","link":"prod-dr","saving":800.08,"total_after":1600.16}]`

    // A workload with no licensed product needs its site as much as any other.
    put("/workloads/wiki", workload("prod-2", [], cluster("dr")))
    expect admin().get("/suggestions").int_at("suggestions.size") == 0
  })
}

test "a workload is moved to a cheaper host only if that keeps its recovery site" {
  with_server(() => {
    put_sample_estate()

    // The site itself would be cheapest, and then the lone host, which has no way to the site.
    expect admin().get("/suggestions").int_at("suggestions.size") == 1

    put("/links/lone-dr", link("recovery", host("lone"), cluster("dr")))
    expect admin().get("/suggestions").int_at("suggestions.size") == 2
    expect admin().get("/suggestions?limit=1").json_at("suggestions")
      == `[{"action":"move_workload","workload":"orders","from_host":"prod-1","to_host":"lone",`
        + `"saving":23802.38,"total_after":1800.18}]`

    put("/workloads/orders", workload("lone", ["db"], cluster("dr")))
    expect total() == "1800.18"
    expect admin().get("/suggestions").int_at("suggestions.size") == 0
  })
}

test "a move's saving counts every product, and the hosts that other installations still reach" {
  with_server(() => {
    put_sample_estate()
    put("/contracts/etl", `{"price_per_core":1,"counts":[]}`)
    put("/workloads/stock", workload("lab-1", ["db", "etl"]))

    // The lone host would save 6.00 more on etl, but add 200.02 for db.
    expect admin().get("/suggestions").json_at("suggestions")
      == `[{"action":"move_workload","workload":"stock","from_host":"lab-1","to_host":"dr-1",`
        + `"saving":192.00,"total_after":25610.56,"to_site_of":"orders"}]`
  })
}

test "equal savings go to cuts before moves, and then by name, as do equally cheap hosts" {
  with_server(() => {
    for name in ["spare-2", "spare-1"] { put("/hosts/{name}", `{"cores":1}`) }
    for name in ["b", "a"] {
      put("/hosts/{name}", `{"cores":1}`)
      put("/hosts/{name}-big", `{"cores":8}`)
      put("/links/to-{name}", link("migration", host(name), host("{name}-big")))
      put("/contracts/{name}", `{"price_per_core":1,"counts":["migration"]}`)
      put("/workloads/{name}", workload(name, [name]))
    }

    reply = admin().get("/suggestions")
    expect reply.int_at("suggestions.size") == 4
    for n in 0..4 { expect reply.json_at("suggestions.{n}.saving") == "8.00" }
    for n, name in ["a", "b"] {
      expect reply.text_at("suggestions.{n}.link") == "to-{name}"
      expect reply.text_at("suggestions.{n + 2}.workload") == name
      expect reply.text_at("suggestions.{n + 2}.to_host") == "spare-1"
    }
  })
}

// `more` is what follows the move's other fields.
fn expect_only_move_to_b_dr(saving: Str, total_after: Str, more: Str = "") {
  expect admin().get("/suggestions").json_at("suggestions")
    == `[{"action":"move_workload","workload":"orders","from_host":"a","to_host":"b-dr",`
      + "\"saving\":{saving},\"total_after\":{total_after}{more}}]"
}

test "a move onto a required recovery site names the first workload that requires it" {
  with_server(() => {
    put_wiki_and_its_site()
    expect_only_move_to_b_dr("6000.00", "400.00", `,"to_site_of":"wiki"`)
    put("/workloads/blog", workload("b", [], host("b-dr")))
    expect_only_move_to_b_dr("6000.00", "400.00", `,"to_site_of":"blog"`)
    for name in ["wiki", "blog"] { put("/workloads/{name}", workload("b", [])) }
    expect_only_move_to_b_dr("6000.00", "400.00")
  })
}

test "a move into a cluster that's a recovery site says so, but not if only its other host is one" {
  with_server(() => {
    put_wiki_and_its_site()
    put("/clusters/dr", "")
    put("/hosts/b-dr", `{"cores":4,"cluster":"dr"}`)
    put("/hosts/dr-2", `{"cores":8,"cluster":"dr"}`)
    put("/links/r", link("recovery", host("b"), cluster("dr")))
    put("/workloads/wiki", workload("b", [], cluster("dr")))
    expect_only_move_to_b_dr("5200.00", "1200.00", `,"to_site_of":"wiki"`)
    put("/workloads/wiki", workload("b", [], host("dr-2")))
    expect_only_move_to_b_dr("5200.00", "1200.00")
  })
}

// ## The whole server against the plain version

// The database has its own statement of the recovery rule, so this also shows that it takes the
// changes that the suggestions' tests call safe.
test "every cut and move is refused or priced as the plain version says" {
  set_time_limit(5m)
  var rng = random.new(u64(each(0..12)))
  estate = model.random_estate_with_a_site(edit rng)
  with_server(() => {
    put_estate(estate)
    expect total() == owed(estate)
    for at, saved in estate.links {
      (after, reply) = (model.without_link(estate, at), admin().delete("/links/{saved.name}"))
      if model.has_recovery_sites(after) {
        expect reply.status() == 204 and total() == owed(after)
        put_link_of(estate, at)
      } else {
        expect is_refused_for_recovery(reply)
      }
    }

    for at, saved in estate.workloads {
      for to, target in estate.hosts {
        (after, reply) =
          (model.with_move(estate, at, to), send_workload(estate, saved, target.name))
        expect_judged(reply, after)
        if model.is_allowed(after) { expect total() == owed(after) }
      }

      expect send_workload(estate, saved, estate.hosts[saved.host].name).status() == 200
    }
  })
}

// The database only looks again at the workloads that a write could affect, so each column that the
// rule reads is edited here. An edit that's taken stays, and the next starts from there.
test "an edit is refused just when the plain version would lose a site or use a host that's off" {
  set_time_limit(5m)
  var rng = random.new(u64(each(200..204)))
  with_server(() => {
    var outcomes = Map<(EditKind, Bool), Int>()
    for _ in 0..25 {
      drawn = model.random_estate_with_a_site(edit rng)
      var estate = model.with_awkward_names(edit rng, drawn)
      put_estate(estate)
      for _ in 0..6 {
        for kind in EditKind.all {
          change = model.random_edit(edit rng, estate, kind)
          (after, reply) = (model.with_edit(estate, change), send_edit(estate, change))
          expect_judged(reply, after)
          is_safe = model.is_allowed(after)
          if is_safe { estate = after }
          outcomes.increment((kind, is_safe))
        }

        expect_listed(estate)
        expect admin().get("/bill").body == model_replies.bill(estate)
      }

      delete_estate(estate)
    }

    // Each kind of edit was both taken and refused.
    expect outcomes.size == 2 * EditKind.all.size
  })
}

type ReachedBy = installation | cluster(Text) | link(Text)

data ChargedHost is Json {
  host: Text,
  cores: Int,
  cost: Money,
  workload: Text,
  reached_by: ReachedBy,
  from_host: Text?,
}

fn host_named(estate: Estate, name: Str) -> Size {
  estate.hosts.find_where(saved => saved.name == name) else panic("there's no such host")
}

fn is_counted_move(estate: Estate, product: Size, by: ReachedBy, from: Size, to: Size) -> Bool {
  counts = estate.contracts[product].counts
  match by {
    :installation => false
    :cluster(name) => {
      members = model.hosts_in(estate, :cluster(estate.clusters.find(name) else return false))
      counts.has(:cluster) and members.has(from) and members.has(to)
    }
    :link(name) => {
      only_that_link = Estate { ..estate, links: estate.links.filter(saved => saved.name == name) }
      model.moves(only_that_link, counts.filter(kind => kind != :cluster)).has((from, to))
    }
  }
}

// A host may have several true reasons, so this follows the one that's given back to its workload.
fn expect_product_bill(estate: Estate, product: Size) {
  reply = admin().get("/bill/{estate.contracts[product].product}")
  expect reply.body.starts_with("\{{model_replies.product_fields(estate, product)},\"hosts\":[")

  lines = json.decode_strict<List<ChargedHost>>(reply.json_at("hosts"))
  expect lines.map(line => host_named(estate, line.host))
    == model.reached(estate, product).keys().sorted()
  for line in lines {
    expect line.cores == estate.hosts[host_named(estate, line.host)].cores
    expect line.cost == model_replies.cost_of(estate, product, line.cores)

    var here = line
    for _ in lines {
      from = here.from_host else break
      expect is_counted_move(
        estate,
        product,
        here.reached_by,
        host_named(estate, from),
        host_named(estate, here.host),
      )
      here = lines.first_where(other => other.host == from) else panic("it isn't charged")
    }

    expect here.reached_by is :installation and here.from_host is none
    expect estate.workloads.any(saved => {
      saved.name == line.workload
        and saved.host == host_named(estate, here.host)
        and saved.products.has(product)
    })
  }
}

// Makes each change by the names in the reply, as a user would, and then undoes it.
fn follow_suggestions(estate: Estate, reply: Reply) {
  for n in 0..reply.int_at("suggestions.size") {
    (line, promised) = ("suggestions.{n}", reply.json_at("suggestions.{n}.total_after"))
    if reply.text_at("{line}.action") == "cut_link" {
      name = reply.text_at("{line}.link")
      delete("/links/{name}")
      expect total() == promised
      put_link_of(
        estate,
        estate.links.find_where(saved => saved.name == name) else panic("no link"),
      )
    } else {
      name = reply.text_at("{line}.workload")
      moved = estate.workloads.first_where(saved => saved.name == name) else panic("no workload")
      expect send_workload(estate, moved, reply.text_at("{line}.to_host")).status() == 200
      expect total() == promised
      expect send_workload(estate, moved, reply.text_at("{line}.from_host")).status() == 200
    }
  }
}

test "each report is the plain version's, and each preview and suggestion comes true" {
  set_time_limit(5m)
  var rng = random.new(u64(each(100..104)))
  with_server(() => {
    var increase_count = 0, suggestion_count = 0
    for _ in 0..50 {
      drawn = model.random_estate(edit rng)
      estate = model.with_awkward_names(edit rng, drawn)
      put_estate(estate)
      for product in 0..estate.contracts.size { expect_product_bill(estate, product) }

      for _ in 0..4 {
        new = model.random_link(edit rng, "new", estate.hosts.size, estate.clusters.size)
        previewed = admin().post("/preview", link_json(estate, new))
        expect previewed.body == model_replies.preview(estate, new)
        if previewed.int_at("products.size") == 0 { continue }

        increase_count += 1
        expect admin().get("/bill").body == model_replies.bill(estate)
        expect send_link(estate, new).status() == 200
          and total() == previewed.json_at("total_after")
        delete("/links/new")
      }

      expect admin().get("/suggestions?limit=2").body == model_replies.suggestions(estate, 2)
      suggested = admin().get("/suggestions")
      expect suggested.body == model_replies.suggestions(estate, 20)
      follow_suggestions(estate, suggested)
      suggestion_count += suggested.int_at("suggestions.size")

      expect admin().get("/bill").body == model_replies.bill(estate)
      delete_estate(estate)
    }

    expect increase_count >= 10 and suggestion_count >= 20
  })
}

// Few of the estates above have such a move.
test "a move onto a site that several workloads require is reported as the plain version says" {
  var rng = random.new(700)
  with_server(() => {
    for _ in 0..20 {
      estate = model.random_estate_with_a_move_onto_a_site(edit rng)
      put_estate(estate)
      expect admin().get("/suggestions").body == model_replies.suggestions(estate, 20)
      delete_estate(estate)
    }
  })
}

// ## Plans

const pod_reply: Text =
  `{"total_before":11120.72,"total_after":3920.72,"increase":-7200.00,"products":[`
    + `{"product":"bigdb","cost_before":10400.00,"cost_after":3200.00,"cores_before":104,`
    + `"cores_after":32,"added_hosts":["pod-1","vault-1"],"removed_hosts":["dr-1","prod-1","prod-2"]}]}`

test "anyone who's signed in can preview a plan, and that saves nothing" {
  with_server(() => {
    put_two_databases()
    staff = [add_account("fay", "finance"), add_account("pat", "platform")]
    before = every_record()
    for client in staff {
      expect client.post("/plans/preview", pod_plan()).body == pod_reply
    }

    expect anonymous().post("/plans/preview", pod_plan()).status() == 401
    expect every_record() == before and total() == "11120.72"
  })
}

test "platform staff apply a plan, and get the preview's reply" {
  with_server(() => {
    put_two_databases()
    (fay, pat) = (add_account("fay", "finance"), add_account("pat", "platform"))
    expect apply(anonymous(), pod_plan(), "3920.72").status() == 401
    expect apply(fay, pod_plan(), "3920.72").status() == 403 and total() == "11120.72"
    expect apply(pat, pod_plan(), "3920.72").body == pod_reply and total() == "3920.72"

    again = apply(pat, pod_plan(), "3920.72")
    expect refusal(again) == "not_recorded" and again.text_at("record") == "/links/prod-dr"
  })
}

test "a plan is only saved at the bill that was agreed to" {
  with_server(() => {
    put_two_databases()
    put("/hosts/pod-1", `{"cores":24,"cluster":"pod"}`)
    before = every_record()
    for agreed in ["3920.72", "4720.71", "4720.73", "-4720.72"] {
      expect_bill_changed(apply(admin(), pod_plan(), agreed), "4720.72")
    }

    expect admin().post("/plans/apply", pod_plan()).status() == 400
    for agreed in ["null", "4720.721"] { expect apply(admin(), pod_plan(), agreed).status() == 400 }

    agreed_plan = with_total(pod_plan(), "4720.72")
    expect admin().post("/plans/apply?dry_run=true", agreed_plan).status() == 400
    expect preview(agreed_plan).status() == 400
    expect every_record() == before
    expect apply(admin(), pod_plan(), "4720.72").status() == 200 and total() == "4720.72"
  })
}

test "only the end of a plan is judged, so it can swap a site with its standby" {
  with_server(() => {
    put_two_databases()
    reversed = named("prod-dr", link("recovery", cluster("dr"), cluster("prod")))
    moved = ["orders", "hr"].map(name => named(name, workload("dr-1", ["bigdb"], cluster("prod"))))
    plan = `{"put":{"links":[` + reversed + `],"workloads":[` + moved.join(",") + "]}}"
    expect apply(admin(), plan, "11120.72").body
      == `{"total_before":11120.72,"total_after":11120.72,"increase":0.00,"products":[]}`
    expect admin().get("/workloads").json_at("items")
      == "[{moved[1]},{moved[0]},{`{"name":"post","host":"prod-1","products":["mail"]}`}]"

    labs =
      `{"put":{"hosts":[{"name":"lab","cores":1,"cluster":"lab"}],"clusters":[{"name":"lab"}]}}`
    expect apply(admin(), labs, "11120.72").status() == 200
  })
}

test "with 5,000 hosts, a plan can replace one but not add one" {
  set_time_limit(2m)
  spares: Sql = "insert into host select 'spare-' || n, 1, null from generate_series(1, 4995) n"
  with_server(inserts: [spares], () => {
    put_two_databases()
    over = plan_refusal(`{"put":{"hosts":[{"name":"dr-2","cores":48,"cluster":"dr"}]}}`)
    expect over.body == `{"error":"There can be at most 5,000 hosts.","code":"over_quota"}`

    plan =
      `{"put":{"hosts":[{"name":"dr-2","cores":48,"cluster":"dr"}]},"delete":{"hosts":["dr-1"]}}`
    expect apply(admin(), plan, "12720.72").json_at("products")
      == `[{"product":"bigdb","cost_before":10400.00,"cost_after":12000.00,"cores_before":104,`
        + `"cores_after":120,"added_hosts":["dr-2"],"removed_hosts":["dr-1"]}]`
    expect total() == "12720.72"
  })
}

test "a plan's refusal names the first record that's at fault" {
  with_server(() => {
    put_two_databases()
    expect_plan_refused(pod_plan_with([on_pod("orders")]), "recovery_site_lost", "/workloads/hr")

    forgetful =
      pod_plan_with([on_pod("orders"), `{"name":"hr","host":"pod-1","products":["bigdb"]}`])
    expect_plan_refused(forgetful, "field_left_out", "/workloads/hr")
    expect_left_out(plan_refusal(forgetful), "recovery_site", "cluster dr")
    expect_left_out(
      plan_refusal(`{"put":{"hosts":[{"name":"dr-1","cores":1}]}}`),
      "cluster",
      "cluster dr",
    )
    with_null = pod_plan_with([on_pod("orders"), named("hr", workload("pod-1", ["bigdb"]))])
    expect preview(with_null).body == pod_reply

    without_vault = pod_plan_with(
      [on_pod("orders"), on_pod("hr")],
      `{"links":["prod-dr"],"clusters":["vault"],"hosts":["vault-1"]}`,
    )
    expect_plan_refused(without_vault, "not_recorded", "/links/pod-vault")
    expect_plan_refused(`{"delete":{"hosts":["prod-1"]}}`, "in_use", "/workloads/orders")
    expect_plan_refused(
      `{"delete":{"hosts":["a"],"contracts":["z"]}}`,
      "not_recorded",
      "/contracts/z",
    )
  })
}

test "a plan that's bad input gets 400" {
  with_server(() => {
    put_two_databases()
    too_many = List.filled_by(501, n => "\{\"name\":\"c{n}\"}").join(",")
    prod_dr = named("prod-dr", link("recovery", cluster("prod"), cluster("dr")))
    plans: List<Text> = [
      `{"put":{}}`,
      `{"put":{"clusters":[` + too_many + "]}}",
      `{"put":{"links":[` + prod_dr + `]},"delete":{"links":["prod-dr"]}}`,
      `{"delete":{"accounts":["pat"]}}`,
      `{"delete":{"accounts":["pat"],"hosts":["pod-1"]}}`,
      `{"put":{"hosts":[{"name":"esx-01","cores":0}]}}`,
      `{"put":{"hosts":[{"name":"ESX-01","cores":1}]}}`,
      `{"put":{"hosts":[{"name":"esx-01","cores":1,"clustre":"prod"}]}}`,
      `{"put":{"clusters":[{"name":"lab","hosts":["prod-1"]}]}}`,
    ]

    for plan in plans { expect plan_refusal(plan).status() == 400 }

    loop_link = named("l", link("recovery", host("dr-1"), host("dr-1")))
    looped = plan_refusal(`{"put":{"links":[` + loop_link + "]}}")
    expect looped.status() == 400 and looped.text_at("field") == "put.links[0].to"
  })
}

// A plan that's taken stays, and the next starts from there.
test "each plan is refused, or previewed and saved, as the plain version says" {
  set_time_limit(5m)
  var rng = random.new(u64(each(500..503)))
  with_server(() => {
    var estate = model_plans.empty_estate(), outcomes = Set<Text>()
    for _ in 0..100 {
      changes = model_plans.random_plan(edit rng, estate)
      plan = model_plans.plan_json(changes)
      previewed = preview(plan)
      match model_plans.verdict(estate, changes) {
        :refused(code, record) => {
          expect refusal(previewed) == code and previewed.text_at("record") == record
          applied = apply(admin(), plan, owed(estate))
          expect applied.status() == 409 and applied.body == previewed.body
          outcomes.add(code)
        }
        :leaves(after) => {
          expect previewed.body == model_replies.comparison(estate, after)
          a_cent_less = Money.units(model.cents(after) - 1).text()
          expect_bill_changed(apply(admin(), plan, a_cent_less), owed(after))
          expect apply(admin(), plan, owed(after)).body == previewed.body
          estate = after
          outcomes.add("saved")
        }
      }

      expect_listed(estate)
      expect admin().get("/bill").body == model_replies.bill(estate)
    }

    expect outcomes.size == 6
  })
}

// ## Hosts that are off

test "a host that's off stays in its cluster, and is charged for again once it's on" {
  with_server(() => {
    put_estate_with_a_hop()
    before = every_record()
    put("/hosts/prod-2", `{"cores":64,"cluster":"prod","off":true}`)
    expect total() == "4400.00"
    charged = json.decode<List<ChargedHost>>(admin().get("/bill/bigdb").json_at("hosts"))
    expect charged.map(line => line.host) == ["hop", "lab-1", "prod-1"]
    expect admin().get("/hosts").json_at("items")
      == `[{"name":"hop","cores":4,"off":false},`
        + `{"name":"lab-1","cores":32,"cluster":"lab","off":false},`
        + `{"name":"prod-1","cores":8,"cluster":"prod","off":false},`
        + `{"name":"prod-2","cores":64,"cluster":"prod","off":true},`
        + `{"name":"tiny","cores":2,"off":false}]`

    put("/hosts/prod-2", `{"cores":64,"cluster":"prod","off":false}`)
    expect total() == "10800.00" and every_record() == before
  })
}

test "nothing moves to or through a host that's off, even by a previewed link" {
  with_server(() => {
    put_estate_with_a_hop()
    switch_off("hop")
    expect total() == "7200.00" and admin().get("/links").int_at("items.size") == 2

    to_hop = admin().post("/preview", link("migration", cluster("prod"), host("hop")))
    expect to_hop.json_at("increase") == "0.00" and to_hop.json_at("products") == "[]"
    to_lab = admin().post("/preview", link("migration", cluster("prod"), cluster("lab")))
    expect to_lab.json_at("increase") == "3200.00"
    expect to_lab.json_at("products.0.added_hosts") == `["lab-1"]`
  })
}

test "no workload is suggested to move to a host that's off" {
  with_server(() => {
    put_estate_with_a_hop()
    for (to, saving) in [("tiny", "10600.00"), ("lab-1", "7600.00")] {
      best = admin().get("/suggestions")
      expect best.text_at("suggestions.0.workload") == "orders"
      expect best.text_at("suggestions.0.to_host") == to
      expect best.json_at("suggestions.0.saving") == saving
      switch_off(to)
    }

    expect total() == "7600.00"
    expect admin().get("/suggestions").json_at("suggestions")
      == `[{"action":"move_workload","workload":"orders","from_host":"prod-1","to_host":"hop",`
        + `"saving":7200.00,"total_after":400.00},`
        + `{"action":"cut_link","link":"prod-hop","saving":400.00,"total_after":7200.00}]`
  })
}

test "a two-way link to hosts that are off is no way back, so it doesn't hide a cut" {
  dead_end = each(host("lab-1"), cluster("lab"))
  with_server(() => {
    put_estate_with_a_hop()
    switch_off("lab-1")
    put("/contracts/bigdb", `{"price_per_core":100.00,"counts":["migration"]}`)
    put("/links/prod-lab", link("migration", cluster("prod"), dead_end, two_way: true))
    put("/links/pair", link("migration", host("prod-1"), host("prod-2")))
    expect admin().get("/suggestions").json_at("suggestions.1")
      == `{"action":"cut_link","link":"pair","saving":6400.00,"total_after":1200.00}`
  })
}

test "a plan can empty a host and switch it off" {
  with_server(() => {
    put_estate_with_a_hop()
    plan = `{"put":{"hosts":[{"name":"prod-1","cores":8,"cluster":"prod","off":true}],`
      + `"workloads":[{"name":"orders","host":"prod-2","products":["bigdb"]}]}}`
    previewed = preview(plan)
    expect previewed.json_at("products")
      == `[{"product":"bigdb","cost_before":10800.00,"cost_after":10000.00,"cores_before":108,`
        + `"cores_after":100,"added_hosts":[],"removed_hosts":["prod-1"]}]`
    expect apply(admin(), plan, "10000.00").body == previewed.body and total() == "10000.00"
  })
}

const prod_1_off: Str = `{"cores":8,"cluster":"prod","off":true}`

test "a host with a workload can't be switched off, and one that's off can't be given one" {
  with_server(() => {
    put_estate_with_a_hop()
    put("/hosts/tiny", `{"cores":2,"off":true}`)
    before = every_record()
    expect is_refused_as_off(admin().put("/hosts/prod-1", prod_1_off))
    expect_plan_refused(hosts_plan([named("prod-1", prod_1_off)]), "host_off", "/workloads/orders")

    for (name, body) in [("orders", workload("tiny", ["bigdb"])), ("wiki", workload("tiny", []))] {
      expect is_refused_as_off(admin().put("/workloads/{name}", body))
      plan = `{"put":{"workloads":[` + named(name, body) + "]}}"
      expect_plan_refused(plan, "host_off", "/workloads/{name}")
    }

    expect every_record() == before
  })
}

test "in a plan, a host that's off comes after a record in use, and before a lost recovery site" {
  with_server(() => {
    put_two_databases()
    put_off = `{"put":{"hosts":[` + named("prod-1", prod_1_off) + `]},"delete":`
    expect_plan_refused(put_off + `{"contracts":["mail"]}}`, "in_use", "/workloads/post")
    expect_plan_refused(put_off + `{"links":["prod-dr"]}}`, "host_off", "/workloads/orders")
  })
}

test "switching any host off and on again leaves every record and the bill as they were" {
  set_time_limit(5m)
  var rng = random.new(600)
  with_server(() => {
    for _ in 0..25 {
      estate = model.random_estate_with_a_spare(edit rng)
      put_estate(estate)
      for at, saved in estate.hosts {
        if saved.off { continue }
        after = model.with_switch(estate, at, off: true)
        expect_judged(switch(saved.name, off: true), after)
        if model.is_allowed(after) {
          expect total() == owed(after)
          expect switch(saved.name, off: false).status() == 200
        }

        expect_listed(estate)
        expect admin().get("/bill").body == model_replies.bill(estate)
      }

      delete_estate(estate)
    }
  })
}

test "a recovery site has to keep a host that's on" {
  (site, is_whole_cluster) = each((cluster("dr"), true), (host("dr-1"), false))
  with_server(() => {
    put_protected_database()
    put("/hosts/dr-2", `{"cores":4,"cluster":"dr"}`)
    put("/workloads/orders", workload("prod-1", ["bigdb"], site))
    switch_off("dr-2")
    expect total() == "12000.00"

    before = every_record()
    expect is_refused_for_recovery(switch("dr-1", off: true))
    expect is_refused_for_recovery(
      admin().put("/workloads/new", workload("prod-1", [], host("dr-2")))
    )
    if is_whole_cluster {
      expect is_refused_for_recovery(admin().delete("/hosts/dr-1"))
      expect is_refused_for_recovery(admin().put("/hosts/dr-1", `{"cores":16,"cluster":null}`))
    }

    first_off = `{"name":"dr-1","cores":16,"cluster":"dr","off":true}`
    expect_plan_refused(hosts_plan([first_off]), "recovery_site_lost", "/workloads/orders")
    expect every_record() == before

    swap = hosts_plan([first_off, `{"name":"dr-2","cores":4,"cluster":"dr","off":false}`])
    if is_whole_cluster {
      expect apply(admin(), swap, "10800.00").status() == 200
    } else {
      expect_plan_refused(swap, "recovery_site_lost", "/workloads/orders")
    }
  })
}
