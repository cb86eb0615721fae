// What each reply has to say, in the terms of rules.stet and with names in place of positions.
part of reports

// ## Previews

// The hosts that the product could run on after a change, and couldn't before.
spec fn new_hosts(before: Estate, after: Estate, product: Int) -> [Int] {
  range_list(0, before.hosts.size)
    .filter(host => could_run(after, product, host) and not could_run(before, product, host))
}

spec fn shows_increase(line: ProductIncrease, before: Estate, after: Estate, product: Int) -> Bool {
  contract = before.contracts.get(product) else return false
  line.product == contract.product
    and line.increase.units == cents_owed_for(after, product) - cents_owed_for(before, product)
    and line.added_cores == cores_owed(after, product) - cores_owed(before, product)
    and line.added_hosts == new_hosts(before, after, product).map(host => host_name(before, host))
}

// Whether there's a line for each of the first `count` products that has new hosts, in order.
spec fn shows_increases(
  lines: [ProductIncrease],
  before: Estate,
  after: Estate,
  count: Int,
) -> Bool {
  grown = range_list(0, count).filter(product => new_hosts(before, after, product).size > 0)
  lines.size == grown.size
    and every at, line in lines { shows_increase(line, before, after, grown[at]) }
}

proof fn same_hosts_cost_the_same(before: Estate, link: Link, after: Estate, product: Int) {
  require rules.has_link_added(before, link, after), 0 <= product < before.contracts.size
  claim if new_hosts(before, after, product).size == 0 {
    cents_owed_for(after, product) == cents_owed_for(before, product)
  }

  preview.a_link_keeps_every_host(before, link, after)
  if new_hosts(before, after, product).size == 0 {
    prove every host in 0..before.hosts.size {
      cores_owed_for(after, product, host) == cores_owed_for(before, product, host)
    }
  }
}

// ## Suggestions

spec fn names_change(line: SuggestionLine, estate: Estate, change: Change) -> Bool {
  match change {
    :cut(at) =>
      line is :cut_link(cut) and estate.links.get(at) is some(link) and cut.link == link.name
    :move(at, to) => line is :move_workload(move)
      and estate.workloads.get(at) is some(workload)
      and move.workload == workload.name
      and move.from_host == host_name(estate, workload.host)
      and move.to_host == host_name(estate, to)
      and rules.names_site_owner(estate, to, move.to_site_of)
  }
}

spec fn shows_saving(line: SuggestionLine, before: Estate, after: Estate) -> Bool {
  (saving, total_after) = match line {
    :cut_link(cut) => (cut.saving, cut.total_after)
    :move_workload(move) => (move.saving, move.total_after)
  }

  saving > 0
    and saving.units == cents_owed(before) - cents_owed(after)
    and total_after.units == cents_owed(after)
}

// The change that the line names gives the bill that it says, and keeps every recovery site.
spec fn can_be_followed(line: SuggestionLine, before: Estate) -> Bool {
  any change: Change {
    names_change(line, before, change) and any after: Estate {
      is_changed(before, change, after)
        and shows_saving(line, before, after)
        and keeps_recovery_sites(before, after)
    }
  }
}
