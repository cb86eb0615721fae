// No write leaves a workload without its recovery site. races.tests has the same rule for two
// writes at once.
import random
import server/scenarios
import /src/main { with_server }
import /src/model { EditKind }
import /src/model_replies
import ./helpers/bodies { cluster, host, hosts_plan, link, workload }
import ./helpers/calls { admin, apply, every_record, put, switch, switch_off, total }
import ./helpers/drawn {
  delete_estate, expect_judged, expect_listed, owed, put_estate, put_link_of, send_edit,
  send_workload,
}
import ./helpers/refusals { expect_plan_refused, is_refused_for_recovery }
import ./helpers/samples { put_prod_and_dr, put_protected_database }

with main

test "a workload can only require a site that a recovery link leads to" {
  with_server(() => {
    put_prod_and_dr()
    (prod, dr) = (cluster("prod"), cluster("dr"))
    for (body, site, is_allowed) in [
      (link("recovery", prod, dr), dr, true),
      (link("recovery", host("prod-1"), dr), host("dr-1"), true),
      (link("recovery", dr, prod, two_way: true), host("dr-1"), true),
      (link("recovery", host("dr-1"), host("prod-1"), two_way: true), host("dr-1"), true),
      (link("recovery", dr, prod), dr, false),
      (link("migration", prod, dr, two_way: true), dr, false),
      (link("recovery", prod, host("dr-1")), dr, false),
      (link("recovery", host("prod-1"), prod), prod, false),
      (link("recovery", host("prod-1"), prod), host("prod-1"), false),
    ] {
      put("/links/l", body)
      reply = admin().put("/workloads/w", workload("prod-1", [], site))
      expect if is_allowed { reply.status() == 200 } else { is_refused_for_recovery(reply) }
      _ = admin().delete("/workloads/w")
    }
  })
}

test "no write takes away a workload's recovery site" {
  with_server(() => {
    put_prod_and_dr()
    put("/links/l", link("recovery", cluster("prod"), cluster("dr")))
    put("/workloads/w", workload("prod-1", [], cluster("dr")))
    for reply in [
      admin().delete("/links/l"),
      admin().put("/links/l", link("migration", cluster("prod"), cluster("dr"))),
      admin().put("/hosts/prod-1", `{"cores":8,"cluster":null}`),
      admin().put("/hosts/dr-1", `{"cores":8,"cluster":null}`),
      admin().delete("/hosts/dr-1"),
      admin().put("/workloads/w", workload("dr-1", [], cluster("dr"))),
    ] {
      expect is_refused_for_recovery(reply)
    }

    put("/workloads/w", workload("prod-1", [], host("dr-1")))
    expect is_refused_for_recovery(admin().put("/hosts/dr-1", `{"cores":8,"cluster":null}`))
  })
}

test "a recovery site has to keep a host that's on" {
  (site, is_whole_cluster) = each((cluster("dr"), true), (host("dr-1"), false))
  with_server(() => {
    put_protected_database()
    put("/hosts/dr-2", `{"cores":4,"cluster":"dr"}`)
    put("/workloads/orders", workload("prod-1", ["bigdb"], site))
    switch_off("dr-2")
    expect total() == "12000.00"

    before = every_record()
    expect is_refused_for_recovery(switch("dr-1", off: true))
    expect is_refused_for_recovery(
      admin().put("/workloads/new", workload("prod-1", [], host("dr-2")))
    )
    if is_whole_cluster {
      expect is_refused_for_recovery(admin().delete("/hosts/dr-1"))
      expect is_refused_for_recovery(admin().put("/hosts/dr-1", `{"cores":16,"cluster":null}`))
    }

    first_off = `{"name":"dr-1","cores":16,"cluster":"dr","off":true}`
    expect_plan_refused(hosts_plan([first_off]), "recovery_site_lost", "/workloads/orders")
    expect every_record() == before

    swap = hosts_plan([first_off, `{"name":"dr-2","cores":4,"cluster":"dr","off":false}`])
    if is_whole_cluster {
      expect apply(admin(), swap, "10800.00").status() == 200
    } else {
      expect_plan_refused(swap, "recovery_site_lost", "/workloads/orders")
    }
  })
}

// The database has its own statement of the recovery rule, so this also shows that it takes the
// changes that the suggestions' tests call safe.
test "every cut and move is refused or priced as the plain version says" {
  set_time_limit(5m)
  var rng = random.new(u64(each(0..12)))
  estate = model.random_estate_with_a_site(edit rng)
  with_server(() => {
    put_estate(estate)
    expect total() == owed(estate)
    for at, saved in estate.links {
      (after, reply) = (model.without_link(estate, at), admin().delete("/links/{saved.name}"))
      if model.has_recovery_sites(after) {
        expect reply.status() == 204 and total() == owed(after)
        put_link_of(estate, at)
      } else {
        expect is_refused_for_recovery(reply)
      }
    }

    for at, saved in estate.workloads {
      for to, target in estate.hosts {
        (after, reply) =
          (model.with_move(estate, at, to), send_workload(estate, saved, target.name))
        expect_judged(reply, after)
        if model.is_allowed(after) { expect total() == owed(after) }
      }

      expect send_workload(estate, saved, estate.hosts[saved.host].name).status() == 200
    }
  })
}

// The database only looks again at the workloads that a write could affect, so each column that the
// rule reads is edited here. An edit that's taken stays, and the next starts from there.
test "an edit is refused just when the plain version would lose a site or use a host that's off" {
  set_time_limit(5m)
  var rng = random.new(u64(each(200..204)))
  with_server(() => {
    var outcomes = Map<(EditKind, Bool), Int>()
    for _ in 0..25 {
      drawn = model.random_estate_with_a_site(edit rng)
      var estate = model.with_awkward_names(edit rng, drawn)
      put_estate(estate)
      for _ in 0..6 {
        for kind in EditKind.all {
          change = model.random_edit(edit rng, estate, kind)
          (after, reply) = (model.with_edit(estate, change), send_edit(estate, change))
          expect_judged(reply, after)
          is_safe = model.is_allowed(after)
          if is_safe { estate = after }
          outcomes.increment((kind, is_safe))
        }

        expect_listed(estate)
        expect admin().get("/bill").body == model_replies.bill(estate)
      }

      delete_estate(estate)
    }

    // Each kind of edit was both taken and refused.
    expect outcomes.size == 2 * EditKind.all.size
  })
}
