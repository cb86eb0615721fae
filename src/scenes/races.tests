// Two writes at the same moment. tokens.tests has writes that are under way as their token ends,
// and test/waiting_plan.py has those that wait for a plan.
import random
import tasks
import server/scenarios { Reply, TestClient }
import /src/main { with_server }
import /src/model { Clash, EditKind }
import ./helpers/bodies { cluster, host, link, workload }
import ./helpers/calls { add_account, admin, apply, put, total, with_token }
import ./helpers/drawn { delete_estate, expect_listed, put_estate, send_edit }
import ./helpers/refusals {
  expect_bill_changed, expect_left_out, is_refused_as_off, is_refused_for_recovery, refusal,
}
import ./helpers/samples { pod_plan, put_prod_and_dr, put_protected_database, put_two_databases }

with main

// Two platform staff each make a call at once. The test is run again for other orders of the steps.
fn race(
  first: concurrent fn(TestClient) -> Reply,
  second: concurrent fn(TestClient) -> Reply,
) -> (Reply, Reply) {
  (pat, sam) = (add_account("pat", "platform"), add_account("sam", "platform"))
  simulate(only: [], () => tasks.all(() => first(pat), () => second(sam)))
}

// ## Fields that are left out

test "a host that joins a cluster stays in it, though someone else leaves that out at once" {
  with_server(() => {
    put_protected_database()
    put("/hosts/solo", `{"cores":4}`)
    (joined, other) = race(
      pat => pat.put("/hosts/solo", `{"cores":6,"cluster":"dr"}`),
      sam => sam.put("/hosts/solo", `{"cores":6}`),
    )

    expect joined.status() == 200
    if other.status() != 200 { expect_left_out(other, "cluster", "cluster dr") }
    expect admin().get("/hosts").json_at("items.4")
      == `{"name":"solo","cores":6,"cluster":"dr","off":false}`
  })
}

// What a request says of a host's cluster or a workload's recovery site.
type Mention = left_out | null | dr

// The record is "solo", and `number` goes in another of its fields, to show whose write was last.
fn solo_fields(list: Str, mention: Mention, number: Int) -> Text {
  (others, field, dr) = if list == "hosts" {
    ("\"cores\":{number}", "cluster", `"dr"`)
  } else {
    ("\"host\":\"prod-{number}\",\"products\":[]", "recovery_site", `{"cluster":"dr"}`)
  }

  match mention {
    :left_out => others
    :null => "{others},\"{field}\":null"
    :dr => "{others},\"{field}\":{dr}"
  }
}

fn put_solo(client: TestClient, list: Str, mention: Mention, number: Int) -> Reply {
  client.put("/{list}/solo", "\{{solo_fields(list, mention, number)}}")
}

test "of two writes at once, one that leaves a place out never undoes what the other says" {
  set_time_limit(5m)
  list = each("hosts", "workloads")
  (at_first, said) = each<(Mention?, Mention)>((none, :dr), (:null, :dr), (:dr, :dr), (:dr, :null))
  with_server(() => {
    put_protected_database()
    if at_first is some(mention) { expect put_solo(admin(), list, mention, 1).status() == 200 }
    (careful, forgetful) =
      race(pat => put_solo(pat, list, said, 2), sam => put_solo(sam, list, :left_out, 3))

    expect careful.status() == 200
    is_saved = forgetful.status() == 200
    if not is_saved { expect refusal(forgetful) == "field_left_out" }

    // The forgetful write can only be saved while there's no place: before one is set, or after
    // null.
    expect not (is_saved and at_first == :dr and said == :dr)
    fields = match said {
      :dr => solo_fields(list, :dr, 2)
      else => solo_fields(list, :left_out, if is_saved { 3 } else { 2 })
    }

    rest = if list == "hosts" { `,"off":false` } else { "" }
    expect admin().get("/{list}").body.contains("\{\"name\":\"solo\",{fields}{rest}}")
  })
}

test "a host that's switched off stays off, though someone else leaves that out at once" {
  set_time_limit(5m)
  (is_saved, other_body) = (each(false, true), each(`{"cores":6}`, `{"cores":6,"cluster":null}`))
  with_server(() => {
    if is_saved { put("/hosts/solo", `{"cores":4}`) }
    (switched, other) = race(
      pat => pat.put("/hosts/solo", `{"cores":5,"cluster":null,"off":true}`),
      sam => sam.put("/hosts/solo", other_body),
    )

    expect switched.status() == 200
    if other.status() != 200 { expect refusal(other) == "field_left_out" }
    expect admin().get("/hosts").json_at("items") == `[{"name":"solo","cores":5,"off":true}]`
  })
}

// ## Recovery sites and hosts that are off

test "either of two links to a recovery site can go, but not both, even at the same moment" {
  with_server(() => {
    put_prod_and_dr()
    names = ["l", "m"]
    for name in names {
      put("/links/{name}", link("recovery", cluster("prod"), cluster("dr")))
    }

    put("/workloads/w", workload("prod-1", [], host("dr-1")))
    expect tasks.map_index(2, i => admin().delete("/links/{names[i]}").status()).sorted()
      == [204, 409]
  })
}

test "a link isn't deleted at the moment that a workload comes to need it" {
  with_server(() => {
    put_prod_and_dr()
    put("/links/l", link("recovery", cluster("prod"), cluster("dr")))
    statuses = tasks.map_index(2, i => {
      if i == 0 { return admin().delete("/links/l").status() }
      admin().put("/workloads/w", workload("prod-1", [], cluster("dr"))).status()
    })

    expect statuses == [204, 409] or statuses == [409, 200]
  })
}

test "of two edits at once that together would lose a recovery site, just one is saved" {
  set_time_limit(5m)
  var rng = random.new(300)
  kinds = [EditKind.host_cluster, :link_kind, :link_to, :workload_host, :workload_site]
  with_server(() => {
    for first in kinds {
      for second in [EditKind.host_cluster, :link_from, :link_direction] {
        Clash { estate, edits } = model.random_clash(edit rng, [first, second])
        put_estate(estate)
        replies = tasks.map_index(2, i => send_edit(estate, edits[i]))
        winner = if replies[0].status() == 200 { 0 } else { 1 }
        expect replies[winner].status() == 200 and is_refused_for_recovery(replies[1 - winner])
        expect_listed(model.with_edit(estate, edits[winner]))
        delete_estate(estate)
      }
    }
  })
}

test "of a site's last two hosts, just one is switched off, even at the same moment" {
  set_time_limit(5m)
  with_server(() => {
    put_protected_database()
    put("/hosts/dr-2", `{"cores":16,"cluster":"dr"}`)
    off = `{"cores":16,"cluster":"dr","off":true}`
    (first, second) = race(pat => pat.put("/hosts/dr-1", off), sam => sam.put("/hosts/dr-2", off))
    replies = [first, second]

    expect replies.count(reply => reply.status() == 200) == 1
    expect replies.count(reply => is_refused_for_recovery(reply)) == 1
    expect total() == "12000.00"
  })
}

test "a host isn't switched off at the moment that a workload comes to it" {
  set_time_limit(5m)
  name = each("orders", "new")
  with_server(() => {
    for host in ["a", "b"] { put("/hosts/{host}", `{"cores":1}`) }
    put("/workloads/orders", workload("a", []))
    (switched, moved) = race(
      pat => pat.put("/hosts/b", `{"cores":1,"off":true}`),
      sam => sam.put("/workloads/{name}", workload("b", [])),
    )

    is_off = switched.status() == 200
    expect if is_off {
      is_refused_as_off(moved)
    } else {
      moved.status() == 200 and is_refused_as_off(switched)
    }

    expect admin().get("/hosts").json_at("items.1.off") == "{is_off}"
    expect admin().get("/workloads").body.contains(`"host":"b"`) != is_off
  })
}

// ## Plans

test "of two plans at once, just one is saved, and the other is told the new bill" {
  set_time_limit(5m)
  with_server(() => {
    put_two_databases()
    move_post = `{"put":{"workloads":[{"name":"post","host":"pod-1","products":["mail"]}]}}`
    (pod, post) =
      race(pat => apply(pat, pod_plan(), "3920.72"), sam => apply(sam, move_post, "10560.16"))

    if pod.status() == 200 {
      expect total() == "3920.72"
      expect_bill_changed(post, "3360.16")
    } else {
      expect post.status() == 200 and total() == "10560.16"
      expect_bill_changed(pod, "3360.16")
    }
  })
}

// None of these writes reads anything that the plan changes, so being serializable wouldn't do.
test "a plan isn't saved after a write that changes its bill, however close they are" {
  set_time_limit(5m)
  (path, body, with_both) = each(
    ("/hosts/pod-1", `{"cores":24,"cluster":"pod"}`, "4720.72"),
    ("/contracts/mail", `{"price_per_core":0,"counts":[]}`, "3200.00"),
  )
  with_server(() => {
    put_two_databases()
    pat = add_account("pat", "platform")
    (applied, total_once_written) = simulate(
      only: [],
      () => tasks.all(
        () => apply(pat, pod_plan(), "3920.72"),
        () => {
          put(path, body)
          total()
        },
      ),
    )

    // If the plan was saved, that was first, so whoever made the write sees both.
    if applied.status() == 200 {
      expect total_once_written == with_both
    } else {
      expect_bill_changed(applied, with_both)
    }
  })
}

// ## Quotas and accounts

test "at its quota, a table refuses a new record and still takes changes" {
  with_server(() => {
    terms = `{"price_per_core":1,"counts":[]}`
    for n in 0..99 { put("/contracts/p{n}", terms) }
    statuses = tasks.map_index(2, n => admin().put("/contracts/last{n}", terms).status())
    expect statuses.sorted() == [200, 409]
    put("/contracts/p0", terms)
  })
}

test "admins can end their own tokens, and of two who remove each other at once, one stays" {
  with_server(() => {
    token = add_account("ada", "admin").put("/accounts/ada", `{"role":"admin"}`).text_at("token")
    expect with_token("ada", token).delete("/accounts/ada").status() == 204

    names = ["ada", "bob"]
    admins = names.map(name => add_account(name, "admin"))
    statuses = tasks.map_index(2, i => admins[i].delete("/accounts/{names[1 - i]}").status())
    expect statuses.sorted() == [204, 401]
    expect admin().get("/accounts").int_at("items.size") == 1
  })
}
