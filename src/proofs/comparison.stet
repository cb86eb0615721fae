// What a comparison has to say, in the terms of rules.stet and with names in place of positions.
part of comparison

spec fn contract_of(estate: Estate, product: Str) -> Int? {
  estate.contracts.find_where(contract => contract.product == product)
}

spec fn has_contract(estate: Estate, product: Str) -> Bool {
  any contract in estate.contracts { contract.product == product }
}

spec fn cents_for(estate: Estate, product: Str) -> Int {
  at = contract_of(estate, product) else return 0
  cents_owed_for(estate, at)
}

spec fn cores_for(estate: Estate, product: Str) -> Int {
  at = contract_of(estate, product) else return 0
  cores_owed(estate, at)
}

// The names of those among the first `count` hosts that the product could run on.
spec fn charged_names(estate: Estate, product: Int, count: Int) -> [Text] {
  range_list(0, count)
    .filter(host => could_run(estate, product, host))
    .map(host => host_name(estate, host))
}

spec fn hosts_for(estate: Estate, product: Str) -> [Text] {
  at = contract_of(estate, product) else return []
  charged_names(estate, at, estate.hosts.size)
}

spec fn differs(before: Estate, after: Estate, product: Str) -> Bool {
  cents_for(before, product) != cents_for(after, product)
    or cores_for(before, product) != cores_for(after, product)
    or hosts_for(before, product) != hosts_for(after, product)
}

spec fn shows_change(line: ProductChange, before: Estate, after: Estate) -> Bool {
  (old_hosts, new_hosts) = (hosts_for(before, line.product), hosts_for(after, line.product))
  differs(before, after, line.product)
    and line.cost_before.units == cents_for(before, line.product)
    and line.cost_after.units == cents_for(after, line.product)
    and line.cores_before == cores_for(before, line.product)
    and line.cores_after == cores_for(after, line.product)
    and line.added_hosts == new_hosts.filter(name => not old_hosts.has(name))
    and line.removed_hosts == old_hosts.filter(name => not new_hosts.has(name))
}

pub spec fn is_comparison_of(reply: Comparison, before: Estate, after: Estate) -> Bool {
  reply.total_before.units == cents_owed(before)
    and reply.total_after.units == cents_owed(after)
    and reply.increase.units == cents_owed(after) - cents_owed(before)
    and (every line in reply.products { shows_change(line, before, after) })
    and every product: Text {
      if differs(before, after, product) {
        any line in reply.products { line.product == product }
      }
    }
}
