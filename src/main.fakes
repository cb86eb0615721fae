// Runs the real server beside an empty database, on a simulated network and clock. The tests in
// scenes/ get this file's keys by saying `with main`.
import keys { FakeKeys }
import sql
import server/scenarios
import server/test_db

with scenarios

pub const admin_token: Str = "the admin's token for tests"

// The test database accepts any client, so its password is empty.
with Keys, KeyChecks =
  FakeKeys.with_keys([("DATABASE_URL", "".bytes), ("ADMIN_TOKEN", admin_token.bytes)])

// The database starts with `migrated` already run, and then `inserts`.
pub fn with_server(
  migrated: [db.Step] = database.Migrations.steps,
  inserts: [Sql] = [],
  autostart: Bool = true,
  scene: fn(),
) {
  test_db.run(main, migrated, autostart: autostart, inserts: inserts, scene)
}
