// What a link's preview has to say, in the terms of rules.stet and with names in place of
// positions.
part of preview_report

// The hosts that the product could run on after a change, and couldn't before.
spec fn new_hosts(before: Estate, after: Estate, product: Int) -> [Int] {
  range_list(0, before.hosts.size)
    .filter(host => could_run(after, product, host) and not could_run(before, product, host))
}

spec fn shows_increase(line: ProductIncrease, before: Estate, after: Estate, product: Int) -> Bool {
  contract = before.contracts.get(product) else return false
  line.product == contract.product
    and line.increase.units == cents_owed_for(after, product) - cents_owed_for(before, product)
    and line.added_cores == cores_owed(after, product) - cores_owed(before, product)
    and line.added_hosts == new_hosts(before, after, product).map(host => host_name(before, host))
}

// Whether there's a line for each of the first `count` products that has new hosts, in order.
spec fn shows_increases(
  lines: [ProductIncrease],
  before: Estate,
  after: Estate,
  count: Int,
) -> Bool {
  grown = range_list(0, count).filter(product => new_hosts(before, after, product).size > 0)
  lines.size == grown.size
    and every at, line in lines { shows_increase(line, before, after, grown[at]) }
}

proof fn same_hosts_cost_the_same(before: Estate, link: Link, after: Estate, product: Int) {
  require rules.has_link_added(before, link, after), 0 <= product < before.contracts.size
  claim if new_hosts(before, after, product).size == 0 {
    cents_owed_for(after, product) == cents_owed_for(before, product)
  }

  preview.a_link_keeps_every_host(before, link, after)
  if new_hosts(before, after, product).size == 0 {
    prove every host in 0..before.hosts.size {
      cores_owed_for(after, product, host) == cores_owed_for(before, product, host)
    }
  }
}
