// What /healthz says as the database is lost and comes back.
import tasks
import server/scenarios { PeerResponse, anonymous, set_peer, silence_connections, wait }
import /src/main { with_server }
import ./helpers/calls { total }

with main

// A monitor doesn't wait long for its answer.
fn health_status() -> Int { anonymous().with_timeout(1s).get("/healthz").status() }

test "a copy is unhealthy while it's cut off from its database" {
  with_server(() => {
    expect health_status() == 200
    set_peer("sql", :down)
    wait(15s)
    expect health_status() == 503
    set_peer("sql", :ok)
    wait(15s)
    expect health_status() == 200
  })
}

// Lets 15 s pass with or without a monitor asking, and then has the answer by that time and after.
fn expect_health_settles(status: Int, is_watched: Bool) {
  deadline = Clock.monotonic() + 15s
  if is_watched {
    while health_status() != status {
      expect Clock.monotonic() < deadline
      wait(1s)
    }

    expect Clock.monotonic() <= deadline
  } else {
    wait(15s)
  }

  for _ in 0..3 {
    expect health_status() == status
    wait(1s)
  }
}

test "however the database is lost, health follows within 15 s, and again when it's back" {
  loss: PeerResponse = each(:down, :drop, :stall)
  (is_busy, is_watched, is_failover) = (each(false, true), each(false, true), each(false, true))
  with_server(() => {
    for _ in 0..2 {
      // This leaves many connections open, and after a failover none of them ever answers.
      _ = tasks.map_index(if is_busy { 30 } else { 1 }, _ => total())
      if is_failover { silence_connections("sql") }

      set_peer("sql", loss)
      expect_health_settles(503, is_watched)
      set_peer("sql", :ok)
      expect_health_settles(200, is_watched)
      expect total() == "0.00"
    }
  })
}

test "after a failover that no request saw, the first probe finds the copy healthy" {
  with_server(() => {
    _ = tasks.map_index(30, _ => total())
    silence_connections("sql")
    expect_health_settles(200, is_watched: false)
  })
}
