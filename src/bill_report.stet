// GET /bill: the total, and what each product is charged.
import json { Json }
import server/http { Request, SignedIn }
import ./access { User }
import ./bill { Charge, is_right }
import ./estate { Estate, Money }
import ./loading
import ./rules { cents_owed, cents_owed_for, cores_owed, is_installed }

part proofs/bill_report

// `installed_cores` are those of the hosts that the product is on today, for comparison.
pub data ProductLine is Json {
  product: Text,
  price_per_core: Money,
  installed_cores: Int,
  charged_cores: Int,
  cost: Money,
}

pub fn product_line(estate: Estate, product: Size, charge: Charge) -> ProductLine {
  require product < estate.contracts.size
  claim if is_right(charge, estate, product) { shows_charge(result, estate, product) }

  contract = estate.contracts[product]
  ProductLine {
    product: contract.product,
    price_per_core: contract.price_per_core,
    installed_cores: installed_cores(estate, product),
    charged_cores: charge.cores,
    cost: charge.cost,
  }
}

fn installed_cores(estate: Estate, product: Size) -> Int {
  claim result == cores_installed_on(estate, product)

  var has_product = List.filled(estate.hosts.size, false)
  for at, workload in estate.workloads {
    invariant every host, is_marked in has_product {
      is_marked
        == any done in estate.workloads[..at] { done.host == host and done.products.has(product) }
    }

    if workload.products.has(product) { has_product[workload.host] = true }
  }

  var cores = 0
  for at, host in estate.hosts {
    if has_product[at] { cores += host.cores }
  }

  cores
}

pub data BillReply is Json { total: Money, products: List<ProductLine> }

fn bill_reply(estate: Estate) -> BillReply {
  claim result.total.units == cents_owed(estate)
  claim result.products.size == estate.contracts.size
  claim every product, line in result.products { shows_charge(line, estate, product) }

  priced = bill.bill_for(estate)
  products = List.filled_by(priced.charges.size, at => product_line(estate, at, priced.charges[at]))
  BillReply { total: priced.total, products }
}

pub fn show_bill(caller: SignedIn<User>, request: Request) -> BillReply {
  records = loading.read_records(caller)
  request.compute(() => bill_reply(records.estate()))
}
