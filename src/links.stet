// Platform teams record the migration and recovery links between hosts and clusters.
import error
import json { Json }
import sql { Row }
import server/db { Page, Tx }
import server/http { SignedIn }
import server/verbs { Verbs }
import ./access { Platform, User }
import ./estate { Kind }
import ./lists { Paging }
import ./names { Name }
import ./places { PlaceName }

pub fn add_routes(edit router: http.Router<User>) {
  router.read("GET /links", list_links)
  router.change("PUT /links/:name", put_link)
  router.change("DELETE /links/:name", delete_link)
}

// `two_way` has no default, since a wrong guess would change the bill.
pub data LinkSettings is Json { kind: Kind, from: PlaceName, to: PlaceName, two_way: Bool }

pub fn LinkSettings.validate(self) {
  if @kind is :cluster {
    fail error.with_field(error.bad_request("must be migration or recovery"), "kind")
  }

  if @from == @to {
    fail error.with_field(error.bad_request("must differ from `from`"), "to")
  }
}

pub data Link is Json { name: Name, kind: Kind, from: PlaceName, to: PlaceName, two_way: Bool }

pub data LinkRow is Row {
  name: Name,
  kind: Kind,
  from_host: Name?,
  from_cluster: Name?,
  to_host: Name?,
  to_cluster: Name?,
  two_way: Bool,
}

pub fn LinkSettings.row(self, name: Name) -> LinkRow {
  LinkRow {
    name,
    kind: @kind,
    from_host: @from.host_column(),
    from_cluster: @from.cluster_column(),
    to_host: @to.host_column(),
    to_cluster: @to.cluster_column(),
    two_way: @two_way,
  }
}

pub fn LinkRow.link(self) -> Link {
  from = places.from_columns(@from_host, @from_cluster) else panic("a link has a start")
  to = places.from_columns(@to_host, @to_cluster) else panic("a link has an end")
  Link { name: @name, kind: @kind, from, to, two_way: @two_way }
}

fn list_links(caller: SignedIn<User>, paging: Paging) -> Page<Link> {
  page = db.page<LinkRow>(access.links(caller), "name", paging.page())
  Page { items: page.items.map(row => row.link()), next: page.next }
}

fn put_link(caller: Platform, edit tx: Tx, name: Name, new: LinkSettings) -> Link {
  new.validate()
  row = new.row(name)
  save_link(caller, edit tx, row)
  row.link()
}

pub fn save_link(caller: Platform, edit tx: Tx, row: LinkRow) {
  tx.execute("""
    insert into {access.links_to_edit(caller)}
      (name, kind, from_host, from_cluster, to_host, to_cluster, two_way)
    values (
      {row.name}, {row.kind}, {row.from_host}, {row.from_cluster},
      {row.to_host}, {row.to_cluster}, {row.two_way})
    on conflict (name) do update set
      kind = excluded.kind, two_way = excluded.two_way,
      from_host = excluded.from_host, from_cluster = excluded.from_cluster,
      to_host = excluded.to_host, to_cluster = excluded.to_cluster
    """)
}

pub fn delete_link(caller: Platform, edit tx: Tx, name: Name) {
  tx.must_change("delete from {access.links_to_edit(caller)} where name = {name}")
}
