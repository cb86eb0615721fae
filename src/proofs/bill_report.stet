// What the bill has to say, in the terms of rules.stet and with names in place of positions.
part of bill_report

spec fn cores_if_installed(estate: Estate, product: Int, host: Int) -> Int {
  machine = estate.hosts.get(host) else return 0
  if is_installed(estate, product, host) { machine.cores } else { 0 }
}

spec fn cores_installed_on(estate: Estate, product: Int) -> Int {
  range_list(0, estate.hosts.size).sum(host => cores_if_installed(estate, product, host))
}

pub spec fn shows_charge(line: ProductLine, estate: Estate, product: Int) -> Bool {
  contract = estate.contracts.get(product) else return false
  line.product == contract.product
    and line.price_per_core == contract.price_per_core
    and line.installed_cores == cores_installed_on(estate, product)
    and line.charged_cores == cores_owed(estate, product)
    and line.cost.units == cents_owed_for(estate, product)
}
