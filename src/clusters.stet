// Platform teams record their clusters.
import json { Json }
import sql { Row }
import server/db { Tx }
import server/http
import server/verbs { Verbs }
import ./access { Platform }
import ./names { Name }

pub fn add_routes(edit router: http.Router<Text>) {
  router.change("PUT /clusters/:name", put_cluster)
}

pub data Cluster is Json, Row { name: Name }

fn put_cluster(caller: Platform, edit tx: Tx, name: Name) -> Cluster {
  tx.execute("""
    insert into {access.clusters_to_edit(caller)} (name) values ({name})
    on conflict (name) do nothing
    """)
  Cluster { name }
}
