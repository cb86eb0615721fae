// Starting this build on an older one's database, and an older build on this one's.
import sql
import server/db { Schema }
import server/scenarios { anonymous, becomes_true, start }
import server/test_db
import /src/database
import /src/main { with_server }
import ./helpers/calls { admin, with_token }
import ./helpers/samples { put_wiki_and_its_site }

with main

// The last build in which no host could be off had every step before `add_host_off`. Steps are only
// added at the end, so this never changes.
const steps_before_off = 17

type BeforeOff {}
BeforeOff is Schema { steps = database.Migrations.steps[..steps_before_off] }

// Every build migrates before it serves, and exits if that fails.
fn could_start<Build: Schema>() -> Bool {
  with db.Pool = db.new_pool() {
    var opened = test_db.of_scene()
    opened.migrate<Build>() catch _ { return false }
  }

  true
}

// Without `autostart`, starting doesn't wait for the server to listen.
fn start_and_wait() {
  start([])
  expect becomes_true(1m, () => anonymous().get("/healthz").end is :status(200))
}

test "a host that was saved before hosts could be off is on" {
  old_host: Sql = "insert into host values ('old', 4, null)"
  with_server(BeforeOff.steps, inserts: [old_host], () => {
    expect admin().get("/hosts").json_at("items") == `[{"name":"old","cores":4,"off":false}]`
  })
}

test "a build from before hosts could be off doesn't start once this one has" {
  with_server(BeforeOff.steps, autostart: false, () => {
    expect could_start<BeforeOff>()
    start_and_wait()
    expect not could_start<BeforeOff>()
  })
}

test "an upgrade ends no token, and shuts older builds out even if hosts could already be off" {
  // The first build with `off` ran its migrations, but didn't have them block a rollback.
  unblocked: Sql = "update st_step set blocks_rollback = false"
  old_account: Sql = "insert into account values ('bob', 'finance', sha256('token-of-bob'))"
  with_server(inserts: [unblocked, old_account], autostart: false, () => {
    expect could_start<BeforeOff>()
    for _ in 0..2 {
      start_and_wait()
      put_wiki_and_its_site()
      expect with_token("bob", "token-of-bob").get("/bill").json_at("total") == "6400.00"
      expect not could_start<BeforeOff>()
    }
  })
}
