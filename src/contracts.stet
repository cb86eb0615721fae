// Finance staff enter each product's price, and the kinds of link that its contract counts.
import json { Json }
import server/db { Page, Tx }
import server/http { SignedIn }
import server/verbs { Verbs }
import ./access { Finance, User }
import ./estate { Contract, Kind, Price }
import ./lists { Paging }
import ./names { Name }

pub fn add_routes(edit router: http.Router<User>) {
  router.read("GET /contracts", list_contracts)
  router.change("PUT /contracts/:product", put_contract)
  router.change("DELETE /contracts/:product", delete_contract)
}

pub data Terms is Json { price_per_core: Price, counts: List<Kind> }

pub fn Terms.row(self, product: Name) -> Contract {
  counts = Kind.all.filter(kind => @counts.has(kind))
  Contract { product, price_per_core: @price_per_core, counts }
}

fn list_contracts(caller: SignedIn<User>, paging: Paging) -> Page<Contract> {
  db.page<Contract>(access.contracts(caller), "product", paging.page())
}

pub fn put_contract(caller: Finance, edit tx: Tx, product: Name, terms: Terms) -> Contract {
  contract = terms.row(product)
  tx.execute("""
    insert into {access.contracts_to_edit(caller)} (product, price_per_core, counts)
    values ({product}, {contract.price_per_core}, {contract.counts}::text[])
    on conflict (product) do update
    set price_per_core = excluded.price_per_core, counts = excluded.counts
    """)
  contract
}

pub fn delete_contract(caller: Finance, edit tx: Tx, product: Name) {
  tx.must_change("delete from {access.contracts_to_edit(caller)} where product = {product}")
}
