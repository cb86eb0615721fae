// Finance staff enter each product's price, and the kinds of link that its contract counts.
import json { Json }
import server/db { Page, Tx }
import server/http { SignedIn }
import server/verbs { Verbs }
import ./access { Finance, User }
import ./estate { Contract, Kind, Price }
import ./lists { Paging }
import ./names { Name }

pub fn add_routes(edit router: http.Router<User>) {
  router.read("GET /contracts", list_contracts)
  router.change("PUT /contracts/:product", put_contract)
  router.change("DELETE /contracts/:product", delete_contract)
}

pub data ContractSettings is Json { price_per_core: Price, counts: List<Kind> }

// A contract names no other record, so the estate keeps its row as it is.
pub type ContractRow = Contract

pub fn ContractSettings.row(self, product: Name) -> ContractRow {
  counts = Kind.all.filter(kind => @counts.has(kind))
  ContractRow { product, price_per_core: @price_per_core, counts }
}

fn list_contracts(caller: SignedIn<User>, paging: Paging) -> Page<ContractRow> {
  db.page<ContractRow>(access.contracts(caller), "product", paging.page())
}

fn put_contract(caller: Finance, edit tx: Tx, product: Name, new: ContractSettings) -> ContractRow {
  row = new.row(product)
  save_contract(caller, edit tx, row)
  row
}

pub fn save_contract(caller: Finance, edit tx: Tx, row: ContractRow) {
  tx.execute("""
    insert into {access.contracts_to_edit(caller)} (product, price_per_core, counts)
    values ({row.product}, {row.price_per_core}, {row.counts}::text[])
    on conflict (product) do update
    set price_per_core = excluded.price_per_core, counts = excluded.counts
    """)
}

pub fn delete_contract(caller: Finance, edit tx: Tx, product: Name) {
  tx.must_change("delete from {access.contracts_to_edit(caller)} where product = {product}")
}
