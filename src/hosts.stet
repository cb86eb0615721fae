// Platform teams record their physical machines.
import json { Json }
import sql { Row }
import server/db { Page, Tx }
import server/http { SignedIn }
import server/verbs { Verbs }
import ./access { Platform, User }
import ./errors
import ./estate { Cores }
import ./lists { Paging }
import ./names { Name }

pub fn add_routes(edit router: http.Router<User>) {
  router.read("GET /hosts", list_hosts)
  router.change("PUT /hosts/:name", put_host)
  router.change("DELETE /hosts/:name", delete_host)
}

// `cluster` is none if it was left out, and some(none) if it was null.
pub data HostSettings is Json { cores: Cores, cluster: Name?? }
pub data Host is Json, Row { name: Name, cores: Cores, cluster: Name? }

pub fn HostSettings.row(self, name: Name) -> Host {
  Host { name, cores: @cores, cluster: @cluster else none }
}

fn list_hosts(caller: SignedIn<User>, paging: Paging) -> Page<Host> {
  db.page<Host>(access.hosts(caller), "name", paging.page())
}

fn saved_cluster(caller: Platform, edit tx: Tx, name: Name) -> Name? {
  tx.one<Host>("select * from {access.hosts_to_edit(caller)} where name = {name}")?.cluster
}

pub fn put_host(caller: Platform, edit tx: Tx, name: Name, new: HostSettings) -> Host {
  if new.cluster is none and saved_cluster(caller, edit tx, name) is some(saved) {
    fail errors.field_left_out("cluster", :cluster(saved))
  }

  host = new.row(name)
  tx.execute("""
    insert into {access.hosts_to_edit(caller)} (name, cores, cluster)
    values ({name}, {host.cores}, {host.cluster})
    on conflict (name) do update set cores = excluded.cores, cluster = excluded.cluster
    """)
  host
}

pub fn delete_host(caller: Platform, edit tx: Tx, name: Name) {
  tx.must_change("delete from {access.hosts_to_edit(caller)} where name = {name}")
}
