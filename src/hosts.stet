// Platform teams record their physical machines.
import json { Json }
import sql { Row }
import server/db { Page, Tx }
import server/http { SignedIn }
import server/verbs { Verbs }
import ./access { Platform, User }
import ./estate { Cores }
import ./left_out
import ./lists { Paging }
import ./names { Name }

pub fn add_routes(edit router: http.Router<User>) {
  router.read("GET /hosts", list_hosts)
  router.change("PUT /hosts/:name", put_host)
  router.change("DELETE /hosts/:name", delete_host)
}

// A field is none if it was left out. `cluster` is some(none) if it was null, which `off` can't be.
// left_out.stet says when a field may be left out.
pub data HostSettings { cores: Cores, cluster: Name??, off: Bool? }
pub HostSettings is Json { null_is_none = false }

pub data HostRow is Json, Row { name: Name, cores: Cores, cluster: Name?, off: Bool }

pub fn HostSettings.row(self, name: Name) -> HostRow {
  HostRow { name, cores: @cores, cluster: @cluster else none, off: @off else false }
}

fn list_hosts(caller: SignedIn<User>, paging: Paging) -> Page<HostRow> {
  db.page<HostRow>(access.hosts(caller), "name", paging.page())
}

fn saved_host(caller: Platform, edit tx: Tx, name: Name) -> HostRow? {
  tx.one<HostRow>("select * from {access.hosts_to_edit(caller)} where name = {name}")
}

fn put_host(caller: Platform, edit tx: Tx, name: Name, new: HostSettings) -> HostRow {
  if not left_out.is_whole_host(new)
      and saved_host(caller, edit tx, name) is some(saved)
      and left_out.of_host(new, saved) is some(field) {
    fail field.failure()
  }

  row = new.row(name)
  save_host(caller, edit tx, row)
  row
}

pub fn save_host(caller: Platform, edit tx: Tx, row: HostRow) {
  tx.execute("""
    insert into {access.hosts_to_edit(caller)} (name, cores, cluster, off)
    values ({row.name}, {row.cores}, {row.cluster}, {row.off})
    on conflict (name) do update
    set cores = excluded.cores, cluster = excluded.cluster, off = excluded.off
    """)
}

pub fn delete_host(caller: Platform, edit tx: Tx, name: Name) {
  tx.must_change("delete from {access.hosts_to_edit(caller)} where name = {name}")
}
