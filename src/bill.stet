// Prices the hosts that each product could run on.
import ./estate { Estate, Money }
import ./reach { Network }
import ./rules { cents_owed, cents_owed_for, cores_owed, cores_owed_for, could_run, is_on }

// What one product costs. `is_charged` has an item for each host.
pub data Charge { is_charged: List<Bool>, cores: Int, cost: Money }

// There's a charge for each contract, in the same order.
pub data Bill { charges: List<Charge>, total: Money }

pub spec fn is_right(charge: Charge, estate: Estate, product: Int) -> Bool {
  charge.is_charged.size == estate.hosts.size
    and (every host, is_charged in charge.is_charged {
      is_charged == could_run(estate, product, host)
    })
    and charge.cores == cores_owed(estate, product)
    and charge.cost.units == cents_owed_for(estate, product)
}

pub spec fn is_bill_of(bill: Bill, estate: Estate) -> Bool {
  bill.total.units == cents_owed(estate)
    and bill.charges.size == estate.contracts.size
    and every product, charge in bill.charges { is_right(charge, estate, product) }
}

proof fn nothing_runs_while_off(estate: Estate, product: Int) {
  claim every host in 0..estate.hosts.size {
    if could_run(estate, product, host) { is_on(estate, host) }
  }
}

pub fn charge_for(network: Network, product: Size) -> Charge {
  claim is_right(result, network.estate, product)

  // However many installations and routes there are, no more cores are charged than exist.
  claim 0 <= result.cores <= network.estate.hosts.sum(host => host.cores)

  // No host that's off is charged, whatever links or workloads name it.
  claim every at, host in network.estate.hosts {
    if host.off { not result.is_charged[at] }
  }

  estate = network.estate
  proof nothing_runs_while_off(estate, product)
  causes = network.search(product)
  is_charged = List.filled_by(estate.hosts.size, host => causes[host] is not none)
  var cores = 0
  for at, host in estate.hosts {
    if is_charged[at] { cores += host.cores }
  }

  price: Money = estate.contracts[product].price_per_core
  Charge { is_charged, cores, cost: price * cores }
}

pub fn bill_for(estate: Estate) -> Bill {
  claim is_bill_of(result, estate)

  network = Network(estate)
  var charges = List<Charge>(), total: Money = 0
  for product in 0..estate.contracts.size {
    charge = charge_for(network, product)
    total += charge.cost
    charges.push(charge)
  }

  Bill { charges, total }
}
