// What a product's bill has to say, in the terms of rules.stet and with names in place of
// positions.
part of product_report

spec fn names_step(line: HostLine, estate: Estate, step: reasons.Step) -> Bool {
  line.from_host is some(from) and from == host_name(estate, step.from) and match step.via {
    :membership => false
    :cluster(at) => line.reached_by is :cluster(name)
      and estate.clusters.get(at) is some(cluster)
      and name == cluster
    :link(at) =>
      line.reached_by is :link(name) and estate.links.get(at) is some(link) and name == link.name
  }
}

spec fn shows_reason(line: HostLine, estate: Estate, price: Money, reason: Reason) -> Bool {
  host = estate.hosts.get(reason.host) else return false
  workload = estate.workloads.get(reason.workload) else return false
  line.host == host.name
    and line.cores == host.cores
    and line.cost.units == price.units * host.cores
    and line.workload == workload.name
    and match reason.step {
      none => line.reached_by is :installation and line.from_host is none
      some(step) => names_step(line, estate, step)
    }
}

// There's a line for each host that's charged, in order, and its reason is true.
spec fn lists_hosts(lines: [HostLine], estate: Estate, product: Size) -> Bool {
  contract = estate.contracts.get(product) else return false
  charged = reasons.charged_hosts(estate, product, estate.hosts.size)
  lines.size == charged.size and every at, line in lines {
    any reason: Reason {
      reason.host == charged[at]
        and reasons.is_true(reason, estate, product)
        and shows_reason(line, estate, contract.price_per_core, reason)
    }
  }
}

proof fn charged_hosts_add_up(estate: Estate, product: Int, price: Int, count: Int) {
  require count >= 0
  claim reasons.charged_hosts(estate, product, count)
      .sum(host => price * cores_owed_for(estate, product, host))
    == price * range_list(0, count).sum(host => cores_owed_for(estate, product, host))
  decreases count

  if count > 0 { charged_hosts_add_up(estate, product, price, count - 1) }
}

proof fn host_lines_add_up(lines: [HostLine], estate: Estate, product: Size) {
  require lists_hosts(lines, estate, product)
  claim lines.sum(line => line.cost.units) == cents_owed_for(estate, product)

  price = estate.contracts[product].price_per_core.units
  charged = reasons.charged_hosts(estate, product, estate.hosts.size)
  prove every at, line in lines {
    line.cost.units == price * cores_owed_for(estate, product, charged[at])
  }

  charged_hosts_add_up(estate, product, price, estate.hosts.size)
}
