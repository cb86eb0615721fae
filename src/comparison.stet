// How the bill differs between two estates. Either may have hosts and products that the other
// lacks, so they're matched by name, and not by position.
import json { Json }
import ./bill { Bill, is_bill_of }
import ./estate { Estate, Money }
import ./rules { cents_owed, cents_owed_for, cores_owed, could_run, host_name }

part proofs/comparison

// What one product is charged. One without a contract has no cost, cores or hosts.
data Share { cost: Money, cores: Int, hosts: List<Text> }

fn share_of(estate: Estate, priced: Bill, product: Str) -> Share {
  proved require is_bill_of(priced, estate)
  claim result.cost.units == cents_for(estate, product)
  claim result.cores == cores_for(estate, product) and result.hosts == hosts_for(estate, product)

  at = estate.contracts.find_where(contract => contract.product == product)
    else return Share { cost: 0, cores: 0, hosts: [] }
  charge = priced.charges[at]
  var hosts = List<Text>()
  for host_at, host in estate.hosts {
    invariant hosts == charged_names(estate, at, host_at)

    if charge.is_charged[host_at] { hosts.push(host.name) }
  }

  Share { cost: charge.cost, cores: charge.cores, hosts }
}

fn all_but(names: [Text], unwanted: [Text]) -> List<Text> {
  claim result == names.filter(name => not unwanted.has(name))

  skipped = Set.of(unwanted)
  names.filter(name => not skipped.has(name))
}

pub data ProductChange {
  product: Text,
  cost_before: Money,
  cost_after: Money,
  cores_before: Int,
  cores_after: Int,
  added_hosts: List<Text>,
  removed_hosts: List<Text>,
}

// Returns none if the product is charged just as it was.
fn change_in(product: Str, before: Share, after: Share) -> ProductChange? {
  if before == after { return none }
  ProductChange {
    product,
    cost_before: before.cost,
    cost_after: after.cost,
    cores_before: before.cores,
    cores_after: after.cores,
    added_hosts: all_but(after.hosts, before.hosts),
    removed_hosts: all_but(before.hosts, after.hosts),
  }
}

fn products_of(before: Estate, after: Estate) -> List<Text> {
  claim every name: Text {
    result.has(name) == (has_contract(before, name) or has_contract(after, name))
  }

  products: List<Text> = (before.contracts + after.contracts).map(contract => contract.product)
  Set.of(products).keys().sorted()
}

pub data Comparison is Json {
  total_before: Money,
  total_after: Money,
  increase: Money,
  products: List<ProductChange>,
}

// Each estate's hosts have to be in order of name, as they are when it's made from Records.
pub fn compare(before: Estate, after: Estate) -> Comparison {
  claim is_comparison_of(result, before, after)

  (old_bill, new_bill) = (bill.bill_for(before), bill.bill_for(after))
  var products = List<ProductChange>()
  names = products_of(before, after)
  for at, product in names {
    invariant every line in products { shows_change(line, before, after) }
    invariant every done in names[..at] {
      if differs(before, after, done) {
        any line in products { line.product == done }
      }
    }

    (old_share, new_share) =
      (share_of(before, old_bill, product), share_of(after, new_bill, product))
    products.push(change_in(product, old_share, new_share) else continue)
  }

  Comparison {
    total_before: old_bill.total,
    total_after: new_bill.total,
    increase: new_bill.total - old_bill.total,
    products,
  }
}
