// A write or a plan is saved and shown whole or not at all, despite crashes and lost messages.
import sim { FaultKind }
import tasks
import server/scenarios { Reply, becomes_true }
import /src/main { with_server }
import ./helpers/bodies { workload }
import ./helpers/calls { admin, apply, put, total }

with main

// One test would only get through some of the faults, so two share them.
const lost_messages: List<FaultKind> = [:lost_request, :lost_reply, :silence]

// Makes the write and asks for the bill at once, under these faults. If that bill comes, it has to
// be one of `whole_totals`. Once the server is back, this returns whether the write got its 200.
fn write_beside_a_bill(
  only: [FaultKind],
  except: [FaultKind],
  whole_totals: [Str],
  write: concurrent fn() -> Reply,
) -> Bool {
  replies = simulate(only: only, except: except, () => tasks.map_index(2, i => {
    if i == 0 { write() } else { admin().get("/bill") }
  }))

  if replies[1].end is :status(200) { expect whole_totals.has(replies[1].json_at("total")) }
  expect becomes_true(5m, () => admin().get("/bill").end is :status(200))
  replies[0].end is :status(200)
}

fn expect_whole_bills(only: [FaultKind] = FaultKind.all, except: [FaultKind] = []) {
  with_server(() => {
    for (name, cores) in [("a", 1), ("b", 10)] {
      put("/hosts/{name}", "\{\"cores\":{cores}}")
      put("/contracts/{name}", "\{\"price_per_core\":{cores * 2},\"counts\":[]}")
    }

    put("/workloads/w", workload("a", ["b"]))

    // It's 20.00 before and after, but not for any mixture of the two.
    is_acknowledged = write_beside_a_bill(only, except, ["20.00"], () => {
      admin().put("/workloads/w", workload("b", ["a"]))
    })

    expect total() == "20.00"
    if is_acknowledged {
      expect admin().get("/workloads").text_at("items.0.host") == "b"
    }
  })
}

test "a bill never shows half of a write, whichever message is lost" {
  set_time_limit(5m)
  expect_whole_bills(only: lost_messages)
}

test "a bill never shows half of a write, whatever else fails" {
  set_time_limit(5m)
  expect_whole_bills(except: lost_messages)
}

fn expect_whole_plans(only: [FaultKind] = FaultKind.all, except: [FaultKind] = []) {
  with_server(() => {
    first = `{"put":{"hosts":[{"name":"a","cores":1}],`
      + `"contracts":[{"product":"db","price_per_core":20,"counts":[]}],`
      + `"workloads":[{"name":"w","host":"a","products":["db"]}]}}`
    second =
      first.replace(`"a","cores":1`, `"b","cores":3`).replace(`"a"`, `"b"`).replace("20", "7")
    expect apply(admin(), first, "20").status() == 200

    // Part of the plan would give 7.00 or 60.00.
    is_acknowledged =
      write_beside_a_bill(only, except, ["20.00", "21.00"], () => apply(admin(), second, "21"))
    left = (total(), admin().get("/hosts").int_at("items.size"))
    expect left == ("21.00", 2) or (left == ("20.00", 1) and not is_acknowledged)
  })
}

test "a plan is saved and shown whole or not at all, whichever message is lost" {
  set_time_limit(5m)
  expect_whole_plans(only: lost_messages)
}

test "a plan is saved and shown whole or not at all, whatever else fails" {
  set_time_limit(5m)
  expect_whole_plans(except: lost_messages)
}
