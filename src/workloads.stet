// Platform teams record their virtual machines, and the products that are installed on each.
import json { Json }
import sql { Row }
import server/db { Page, Tx }
import server/http { SignedIn }
import server/verbs { Verbs }
import ./access { Platform, User }
import ./left_out
import ./lists { Paging }
import ./names { Name }
import ./places { PlaceName }

pub fn add_routes(edit router: http.Router<User>) {
  router.read("GET /workloads", list_workloads)
  router.change("PUT /workloads/:name", put_workload)
  router.change("DELETE /workloads/:name", delete_workload)
}

pub type Products = List<Name> where it.size <= 10, "can list at most 10 products"

// `recovery_site` is none if it was left out, and some(none) if it was null.
// left_out.stet says when a field may be left out.
pub data WorkloadSettings is Json { host: Name, products: Products, recovery_site: PlaceName?? }
data Workload is Json { name: Name, host: Name, products: List<Name>, recovery_site: PlaceName? }

pub data WorkloadRow is Row {
  name: Name,
  host: Name,
  products: List<Name>,
  site_host: Name?,
  site_cluster: Name?,
}

pub fn WorkloadSettings.row(self, name: Name) -> WorkloadRow {
  site = @recovery_site else none
  WorkloadRow {
    name,
    host: @host,
    products: Set.of(@products).keys().sorted(),
    site_host: site?.host_column(),
    site_cluster: site?.cluster_column(),
  }
}

pub fn WorkloadRow.recovery_site(self) -> PlaceName? {
  places.from_columns(@site_host, @site_cluster)
}

fn WorkloadRow.workload(self) -> Workload {
  Workload { name: @name, host: @host, products: @products, recovery_site: @recovery_site() }
}

pub fn with_products(caller: SignedIn<User>) -> sql.Rows<WorkloadRow> {
  """
    select name, host, site_host, site_cluster, array(
      select product from {access.installations(caller)}
      where installation.workload = workload.name order by product) as products
    from {access.workloads(caller)}
    """
}

fn list_workloads(caller: SignedIn<User>, paging: Paging) -> Page<Workload> {
  page = db.page<WorkloadRow>(with_products(caller), "name", paging.page())
  Page { items: page.items.map(row => row.workload()), next: page.next }
}

data Installation is Row { workload: Name, product: Name }
data SiteColumns is Row { site_host: Name?, site_cluster: Name? }

fn saved_site(caller: Platform, edit tx: Tx, name: Name) -> PlaceName? {
  saved = try tx.one<SiteColumns>(
    "select site_host, site_cluster from {access.workloads_to_edit(caller)} where name = {name}"
  )
  places.from_columns(saved.site_host, saved.site_cluster)
}

fn put_workload(caller: Platform, edit tx: Tx, name: Name, new: WorkloadSettings) -> Workload {
  if not left_out.is_whole_workload(new)
      and left_out.of_workload(new, saved_site(caller, edit tx, name)) is some(field) {
    fail field.failure()
  }

  row = new.row(name)
  save_workload(caller, edit tx, row)
  row.workload()
}

pub fn save_workload(caller: Platform, edit tx: Tx, row: WorkloadRow) {
  tx.execute("""
    insert into {access.workloads_to_edit(caller)} (name, host, site_host, site_cluster)
    values ({row.name}, {row.host}, {row.site_host}, {row.site_cluster})
    on conflict (name) do update
    set host = excluded.host, site_host = excluded.site_host, site_cluster = excluded.site_cluster
    """)

  installations = access.installations_to_edit(caller)
  tx.execute("delete from {installations} where workload = {row.name}")
  _ = tx.insert_all(installations, row.products.map(product => Installation {
    workload: row.name,
    product,
  }))
}

pub fn delete_workload(caller: Platform, edit tx: Tx, name: Name) {
  tx.must_change("delete from {access.workloads_to_edit(caller)} where name = {name}")
}
