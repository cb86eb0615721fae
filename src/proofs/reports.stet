// What each reply has to say, in the terms of rules.stet and with names in place of positions.
part of reports

// ## Bills

spec fn cores_if_installed(estate: Estate, product: Int, host: Int) -> Int {
  machine = estate.hosts.get(host) else return 0
  if is_installed(estate, product, host) { machine.cores } else { 0 }
}

spec fn cores_installed_on(estate: Estate, product: Int) -> Int {
  range_list(0, estate.hosts.size).sum(host => cores_if_installed(estate, product, host))
}

spec fn shows_charge(line: ProductLine, estate: Estate, product: Int) -> Bool {
  contract = estate.contracts.get(product) else return false
  line.product == contract.product
    and line.price_per_core == contract.price_per_core
    and line.installed_cores == cores_installed_on(estate, product)
    and line.charged_cores == cores_owed(estate, product)
    and line.cost.units == cents_owed_for(estate, product)
}

spec fn names_step(line: HostLine, estate: Estate, step: reasons.Step) -> Bool {
  line.from_host is some(from) and from == host_name(estate, step.from) and match step.via {
    :membership => false
    :cluster(at) => line.reached_by is :cluster(name)
      and estate.clusters.get(at) is some(cluster)
      and name == cluster
    :link(at) =>
      line.reached_by is :link(name) and estate.links.get(at) is some(link) and name == link.name
  }
}

spec fn shows_reason(line: HostLine, estate: Estate, price: Money, reason: Reason) -> Bool {
  host = estate.hosts.get(reason.host) else return false
  workload = estate.workloads.get(reason.workload) else return false
  line.host == host.name
    and line.cores == host.cores
    and line.cost.units == price.units * host.cores
    and line.workload == workload.name
    and match reason.step {
      none => line.reached_by is :installation and line.from_host is none
      some(step) => names_step(line, estate, step)
    }
}

// There's a line for each host that's charged, in order, and its reason is true.
spec fn lists_hosts(lines: [HostLine], estate: Estate, product: Size) -> Bool {
  contract = estate.contracts.get(product) else return false
  charged = reasons.charged_hosts(estate, product, estate.hosts.size)
  lines.size == charged.size and every at, line in lines {
    any reason: Reason {
      reason.host == charged[at]
        and reasons.is_true(reason, estate, product)
        and shows_reason(line, estate, contract.price_per_core, reason)
    }
  }
}

proof fn charged_hosts_add_up(estate: Estate, product: Int, price: Int, count: Int) {
  require count >= 0
  claim reasons.charged_hosts(estate, product, count)
      .sum(host => price * cores_owed_for(estate, product, host))
    == price * range_list(0, count).sum(host => cores_owed_for(estate, product, host))
  decreases count

  if count > 0 { charged_hosts_add_up(estate, product, price, count - 1) }
}

proof fn host_lines_add_up(lines: [HostLine], estate: Estate, product: Size) {
  require lists_hosts(lines, estate, product)
  claim lines.sum(line => line.cost.units) == cents_owed_for(estate, product)

  price = estate.contracts[product].price_per_core.units
  charged = reasons.charged_hosts(estate, product, estate.hosts.size)
  prove every at, line in lines {
    line.cost.units == price * cores_owed_for(estate, product, charged[at])
  }

  charged_hosts_add_up(estate, product, price, estate.hosts.size)
}

// ## Previews

// The hosts that the product could run on after a change, and couldn't before.
spec fn new_hosts(before: Estate, after: Estate, product: Int) -> [Int] {
  range_list(0, before.hosts.size)
    .filter(host => could_run(after, product, host) and not could_run(before, product, host))
}

spec fn shows_increase(line: ProductIncrease, before: Estate, after: Estate, product: Int) -> Bool {
  contract = before.contracts.get(product) else return false
  line.product == contract.product
    and line.increase.units == cents_owed_for(after, product) - cents_owed_for(before, product)
    and line.added_cores == cores_owed(after, product) - cores_owed(before, product)
    and line.added_hosts == new_hosts(before, after, product).map(host => host_name(before, host))
}

spec fn host_name(estate: Estate, host: Int) -> Text {
  machine = estate.hosts.get(host) else return ""
  machine.name
}

// Whether there's a line for each of the first `count` products that has new hosts, in order.
spec fn shows_increases(
  lines: [ProductIncrease],
  before: Estate,
  after: Estate,
  count: Int,
) -> Bool {
  grown = range_list(0, count).filter(product => new_hosts(before, after, product).size > 0)
  lines.size == grown.size
    and every at, line in lines { shows_increase(line, before, after, grown[at]) }
}

proof fn same_hosts_cost_the_same(before: Estate, link: Link, after: Estate, product: Int) {
  require rules.has_link_added(before, link, after), 0 <= product < before.contracts.size
  claim if new_hosts(before, after, product).size == 0 {
    cents_owed_for(after, product) == cents_owed_for(before, product)
  }

  preview.a_link_keeps_every_host(before, link, after)
  if new_hosts(before, after, product).size == 0 {
    prove every host in 0..before.hosts.size {
      cores_owed_for(after, product, host) == cores_owed_for(before, product, host)
    }
  }
}

// ## Suggestions

spec fn names_change(line: SuggestionLine, estate: Estate, change: Change) -> Bool {
  match change {
    :cut(at) =>
      line is :cut_link(cut) and estate.links.get(at) is some(link) and cut.link == link.name
    :move(at, to) => line is :move_workload(move)
      and estate.workloads.get(at) is some(workload)
      and move.workload == workload.name
      and move.from_host == host_name(estate, workload.host)
      and move.to_host == host_name(estate, to)
      and rules.names_site_owner(estate, to, move.to_site_of)
  }
}

spec fn shows_saving(line: SuggestionLine, before: Estate, after: Estate) -> Bool {
  (saving, total_after) = match line {
    :cut_link(cut) => (cut.saving, cut.total_after)
    :move_workload(move) => (move.saving, move.total_after)
  }

  saving > 0
    and saving.units == cents_owed(before) - cents_owed(after)
    and total_after.units == cents_owed(after)
}

// The change that the line names gives the bill that it says, and keeps every recovery site.
spec fn can_be_followed(line: SuggestionLine, before: Estate) -> Bool {
  any change: Change {
    names_change(line, before, change) and any after: Estate {
      is_changed(before, change, after)
        and shows_saving(line, before, after)
        and keeps_recovery_sites(before, after)
    }
  }
}
