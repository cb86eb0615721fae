// Platform teams record their clusters.
import json { Json }
import sql { Row }
import server/db { Page, Tx }
import server/http { SignedIn }
import server/verbs { Verbs }
import ./access { Platform, User }
import ./lists { Paging }
import ./names { Name }

pub fn add_routes(edit router: http.Router<User>) {
  router.read("GET /clusters", list_clusters)
  router.change("PUT /clusters/:name", put_cluster)
  router.change("DELETE /clusters/:name", delete_cluster)
}

// A cluster has no settings. Each host says which cluster it's in.
data ClusterSettings is Json {}

pub data ClusterRow is Json, Row { name: Name }

fn list_clusters(caller: SignedIn<User>, paging: Paging) -> Page<ClusterRow> {
  db.page<ClusterRow>(access.clusters(caller), "name", paging.page())
}

fn put_cluster(
  caller: Platform,
  edit tx: Tx,
  name: Name,
  body: http.Body,
  new: http.Later<ClusterSettings>,
) -> ClusterRow {
  // The body is optional. Reading it refuses anything but an empty object.
  if not body.bytes.is_empty() { _ = new.read() }
  row = ClusterRow { name }
  save_cluster(caller, edit tx, row)
  row
}

pub fn save_cluster(caller: Platform, edit tx: Tx, row: ClusterRow) {
  tx.execute("""
    insert into {access.clusters_to_edit(caller)} (name) values ({row.name})
    on conflict (name) do nothing
    """)
}

pub fn delete_cluster(caller: Platform, edit tx: Tx, name: Name) {
  tx.must_change("delete from {access.clusters_to_edit(caller)} where name = {name}")
}
