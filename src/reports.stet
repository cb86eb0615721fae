// The routes that price the estate. Each reads it once, and then computes without holding a
// connection or keeping other requests waiting.
import json { Json }
import server/http { Request, SignedIn }
import server/verbs { Verbs }
import ./bill { Charge }
import ./estate { Estate, Money }
import ./loading

pub fn add_routes(edit router: http.Router<Text>) { router.read("GET /bill", show_bill) }

// `installed_cores` are those of the hosts that the product is on today, for comparison.
data ProductLine is Json {
  product: Text,
  price_per_core: Money,
  installed_cores: Int,
  charged_cores: Int,
  cost: Money,
}

fn product_line(estate: Estate, product: Size, charge: Charge) -> ProductLine {
  installed_on = Set.of(estate.workloads.filter_map(workload => {
    if workload.products.has(product) { workload.host } else { none }
  }))

  contract = estate.contracts[product]
  ProductLine {
    product: contract.product,
    price_per_core: contract.price_per_core,
    installed_cores: installed_on.keys().sum(host => estate.hosts[host].cores),
    charged_cores: charge.cores,
    cost: charge.cost,
  }
}

data BillReply is Json { total: Money, products: List<ProductLine> }

fn show_bill(caller: SignedIn<Text>, request: Request) -> BillReply {
  records = loading.read_records(caller)
  request.compute(() => {
    estate = records.estate()
    priced = bill.bill_for(estate)
    products =
      List.filled_by(priced.charges.size, at => product_line(estate, at, priced.charges[at]))
    BillReply { total: priced.total, products }
  })
}
