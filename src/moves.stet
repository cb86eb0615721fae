// Finds the cheapest host for each workload, without pricing every workload on every host. As in
// cuts.stet, the figures only rank the moves.
//
// Moving a workload frees the hosts that only it reaches. At its new host it pays for the ones that
// it reaches from there, and that no other installation does. Those are some of the hosts that it
// freed, and some that nothing reached before.
import bitset { BitSet }
import graph { Graph }
import ./estate { Estate, Kind, Money, Workload }
import ./reach { Arc }
import ./recovery

pub data Move { workload: Size, to: Size, saving: Money }

// Returns the best move of each workload that has one that saves money and keeps its recovery site.
// A tie goes to the first host.
pub fn best_moves(estate: Estate) -> List<Move> {
  arcs = reach.arcs_of(estate)
  var routes_by_kinds = Map<List<Kind>, Routes>(), footprints = List<Footprint>()
  for product, contract in estate.contracts {
    routes =
      routes_by_kinds.get_or_insert_by(contract.counts, () => Routes(estate, arcs, contract.counts))
    footprints.push(Footprint(estate, routes, product))
  }

  var hosts_on = List<Size>()
  for at, host in estate.hosts {
    if not host.off { hosts_on.push(at) }
  }

  var moves = List<Move>()
  for at, workload in estate.workloads {
    if not workload.products.any(product => footprints[product].only_by.has(at)) { continue }

    // What the workload would add to the bill on each host, if it were nowhere else.
    var costs = List<Money>.filled(estate.hosts.size, 0)
    for product in workload.products {
      (contract, footprint) = (estate.contracts[product], footprints[product])
      for host, edit cost in costs { cost += footprint.unreached_costs[host] }
      if footprint.only_by.get(at) is some(freed) {
        routes_by_kinds[contract.counts].add_costs(
          edit costs,
          estate,
          freed,
          contract.price_per_core,
        )
      }
    }

    to = recovery.safe_hosts(estate, workload, hosts_on).min_by(host => costs[host]) else continue
    saving = costs[workload.host] - costs[to]
    if saving > 0 { moves.push(Move { workload: at, to, saving }) }
  }

  moves
}

// The search's stops, joined by the arcs of some kinds. Stops that all lead to each other form a
// group, and `reached_from` has the hosts that lead to each group.
type Routes { stops: Graph, group_of: List<u32>, reached_from: List<BitSet> }

fn Routes.new(estate: Estate, arcs: [Arc], counts: [Kind]) -> Routes {
  edges = arcs.filter(arc => arc.is_followed(estate, counts)).map(arc => (arc.from, arc.to))
  stops = Graph.from_edges(reach.stop_count(estate), edges) else panic("an arc joins two stops")
  groups = stops.strongly_connected_components()
  var reached_from = List.filled(groups.count, BitSet.new())
  for host in 0..estate.hosts.size { reached_from[groups.labels[host]].add(host) }

  // A group only leads to those with lower numbers, so it's complete by the time it's passed on.
  for group in reverse 0..groups.count {
    for stop in groups.members(group) {
      for next in stops.successors(stop) {
        later = Int(groups.labels[next])
        if later != group {
          reached_from.edit_two(later, group, (to, from) => to.add_all(from))
        }
      }
    }
  }

  Routes { stops, group_of: groups.labels, reached_from }
}

// Adds to each host's cost the price of those of `charged` that it reaches.
fn Routes.add_costs(self, edit costs: [Money], estate: Estate, charged: [Size], price: Money) {
  var cores_by_group = Map<u32, Int>()
  for host in charged {
    cores_by_group.get_or_insert(@group_of[host], 0) += estate.hosts[host].cores
  }

  for group, cores in cores_by_group {
    cost = price * cores
    @reached_from[group].each_in(0, costs.size, host => costs[host] += cost)
  }
}

// Which of a product's installations reach a stop.
type Reachers = nobody | only(workload: Size) | several

fn Routes.reachers(self, workloads: [Workload], product: Size) -> List<Reachers> {
  var pending = List<(Size, Reachers)>()
  for at, workload in workloads {
    if workload.products.has(product) { pending.push((workload.host, :only(at))) }
  }

  // A stop changes at most twice, so this takes time in proportion to the arcs.
  var reachers = List.filled(@stops.node_count, Reachers.nobody)
  while pending.pop() is some((stop, arriving)) {
    if reachers[stop] == arriving or reachers[stop] is :several { continue }
    reachers[stop] = if reachers[stop] is :nobody { arriving } else { :several }
    for next in @stops.successors(stop) { pending.push((next, reachers[stop])) }
  }

  reachers
}

// Where one product runs today.
type Footprint {
  only_by: Map<Size, List<Size>>,  // For a workload, the hosts that it alone reaches, if any.
  unreached_costs: List<Money>,  // For each host, the price of the uncharged hosts that it reaches.
}

fn Footprint.new(estate: Estate, routes: Routes, product: Size) -> Footprint {
  reachers = routes.reachers(estate.workloads, product)
  var only_by = Map<Size, List<Size>>(), unreached = List<Size>()
  for host in 0..estate.hosts.size {
    match reachers[host] {
      :nobody => unreached.push(host)
      :only(workload) => only_by.get_or_insert(workload, []).push(host)
      :several => {}
    }
  }

  var unreached_costs = List<Money>.filled(estate.hosts.size, 0)
  routes.add_costs(
    edit unreached_costs,
    estate,
    unreached,
    estate.contracts[product].price_per_core,
  )
  Footprint { only_by, unreached_costs }
}
