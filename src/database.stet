// The tables, and the rules that the database itself keeps.
import server/db

pub type Migrations {}

// At startup the server runs any of these that it hasn't run before. To change a table, add a step
// at the end, and never edit one that has run. Names sort by their bytes, whatever the locale.
pub Migrations is db.Schema {
  steps = [
    // Another app has another id, so neither starts on the other's database.
    db.app_id("2aae7aefce8dfdfc"),
    db.step("create_cluster", `create table cluster (name text collate "C" primary key)`),
    db.step(
      "create_account",
      """
        create table account (
          name text collate "C" primary key,
          role text not null check (role in ('platform', 'finance', 'admin')),
          token_hash bytea not null unique)
        """,
    ),
  ]
}
