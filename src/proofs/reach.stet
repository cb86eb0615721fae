// Why a search of stops finds exactly the hosts that the rules say a product could run on.
part of reach

// ## Which arcs there are
// Each of these covers the first `count` hosts, clusters or links.

spec fn joins(estate: Estate, arc: Arc, from: Place, to: Place) -> Bool {
  arc.from == exit_of(estate, from) and arc.to == entry_of(estate, to)
}

spec fn is_membership_arc(estate: Estate, arc: Arc, count: Int) -> Bool {
  arc.via is :membership
    and ((0 <= arc.from < min(count, estate.hosts.size)
        and estate.hosts[arc.from].cluster is some(left)
        and arc.to == exit_of(estate, :cluster(left)))
      or (0 <= arc.to < min(count, estate.hosts.size)
        and estate.hosts[arc.to].cluster is some(entered)
        and arc.from == entry_of(estate, :cluster(entered))))
}

spec fn is_cluster_arc(estate: Estate, arc: Arc, count: Int) -> Bool {
  arc.via is :cluster(at) and at < count and joins(estate, arc, :cluster(at), :cluster(at))
}

spec fn is_link_arc(estate: Estate, arc: Arc, count: Int) -> Bool {
  :link(at) = arc.via else return false
  link = estate.links.get(at) else return false
  at < count
    and (joins(estate, arc, link.from, link.to)
      or (link.two_way and joins(estate, arc, link.to, link.from)))
}

pub spec fn is_arc(estate: Estate, arc: Arc) -> Bool {
  (arc.to >= estate.hosts.size or is_on(estate, arc.to))
    and (is_membership_arc(estate, arc, estate.hosts.size)
      or is_cluster_arc(estate, arc, estate.clusters.size)
      or is_link_arc(estate, arc, estate.links.size))
}

spec fn is_followed(estate: Estate, product: Int, arc: Arc) -> Bool {
  match arc.via {
    :membership => true
    :cluster(_) => is_counted(estate, product, :cluster)
    :link(at) => estate.links.get(at) is some(link) and is_counted(estate, product, link.kind)
  }
}

// ## Nothing is found that the product couldn't reach

// An exit is reachable if one of its cluster's hosts is, and an entry if all that are on are.
spec fn is_reachable(estate: Estate, product: Int, stop: Int) -> Bool {
  (hosts, clusters) = (estate.hosts.size, estate.clusters.size)
  if stop < hosts { return could_run(estate, product, stop) }
  if stop < hosts + clusters {
    return any at, host in estate.hosts {
      host.cluster is some(cluster) and cluster == stop - hosts and could_run(estate, product, at)
    }
  }

  every at, host in estate.hosts {
    if host.cluster is some(cluster) and cluster == stop - hosts - clusters and not host.off {
      could_run(estate, product, at)
    }
  }
}

spec fn is_found(causes: [Cause?], stop: Int) -> Bool {
  0 <= stop < causes.size and causes[stop] is not none
}

spec fn is_sound(estate: Estate, product: Int, causes: [Cause?]) -> Bool {
  causes.size == stop_count(estate) and every stop, cause in causes {
    if cause is not none { is_reachable(estate, product, stop) }
  }
}

proof fn within_is_enough(estate: Estate, product: Int, host: Int, moves: rules.Moves) {
  require could_run_within(estate, product, host, moves.count)
  claim could_run(estate, product, host)
}

proof fn one_more_move(estate: Estate, product: Int, from: Int, to: Int) {
  require could_run(estate, product, from), can_move(estate, product, from, to)
  claim could_run(estate, product, to)

  prove every moves: rules.Moves {
    if could_run_within(estate, product, from, moves.count) { could_run(estate, product, to) }
  } by {
    prove could_run_within(estate, product, from, max(moves.count, 0))
    within_is_enough(estate, product, to, rules.Moves { count: max(moves.count, 0) + 1 })
  }
}

proof fn crossing_keeps_reachable(estate: Estate, product: Int, from: Place, to: Place) {
  require from.is_among(estate.hosts.size, estate.clusters.size)
  require to.is_among(estate.hosts.size, estate.clusters.size)
  require is_reachable(estate, product, exit_of(estate, from))
  require if to is :host(host) { is_on(estate, host) }
  require every a in 0..estate.hosts.size {
    every b in 0..estate.hosts.size {
      if is_in(estate, a, from) and is_in(estate, b, to) and is_on(estate, b) {
        can_move(estate, product, a, b)
      }
    }
  }

  claim is_reachable(estate, product, entry_of(estate, to))

  prove every a in 0..estate.hosts.size {
    every b in 0..estate.hosts.size {
      if is_in(estate, a, from)
          and could_run(estate, product, a)
          and is_in(estate, b, to)
          and is_on(estate, b) {
        could_run(estate, product, b)
      }
    }
  } by {
    one_more_move(estate, product, a, b)
  }
}

proof fn arc_keeps_reachable(estate: Estate, product: Int, arc: Arc) {
  require is_arc(estate, arc), is_followed(estate, product, arc)
  require is_reachable(estate, product, arc.from)
  claim is_reachable(estate, product, arc.to)

  match arc.via {
    :membership => {}
    :cluster(at) => crossing_keeps_reachable(estate, product, :cluster(at), :cluster(at))
    :link(at) => {
      // A link is crossed as a cluster is, in whichever direction the arc runs.
      link = estate.links[at]
      if joins(estate, arc, link.from, link.to) {
        crossing_keeps_reachable(estate, product, link.from, link.to)
      } else {
        crossing_keeps_reachable(estate, product, link.to, link.from)
      }
    }
  }
}

// ## Everything is found that the product could reach

spec fn lists_all(found: [Int], causes: [Cause?]) -> Bool {
  (every stop in found { is_found(causes, stop) }) and every stop, cause in causes {
    if cause is not none { found.has(stop) }
  }
}

spec fn has_start(estate: Estate, product: Size, causes: [Cause?], workload: Int) -> Bool {
  if estate.workloads.get(workload) is some(start)
      and start.products.has(product)
      and is_on(estate, start.host) {
    is_found(causes, start.host)
  } else {
    true
  }
}

spec fn has_starts(estate: Estate, product: Size, causes: [Cause?]) -> Bool {
  every workload in 0..estate.workloads.size { has_start(estate, product, causes, workload) }
}

spec fn is_explored(estate: Estate, product: Int, causes: [Cause?], stop: Int) -> Bool {
  every arc: Arc {
    if arc.from == stop and is_arc(estate, arc) and is_followed(estate, product, arc) {
      is_found(causes, arc.to)
    }
  }
}

spec fn is_closed(estate: Estate, product: Int, causes: [Cause?]) -> Bool {
  every stop in 0..causes.size {
    if is_found(causes, stop) { is_explored(estate, product, causes, stop) }
  }
}

proof fn follow(estate: Estate, product: Int, causes: [Cause?], arc: Arc) {
  require is_closed(estate, product, causes), is_found(causes, arc.from)
  require is_arc(estate, arc), is_followed(estate, product, arc)
  claim is_found(causes, arc.to)
}

proof fn cross(
  estate: Estate,
  product: Int,
  causes: [Cause?],
  a: Int,
  b: Int,
  from: Place,
  to: Place,
  via: Via,
) {
  require is_closed(estate, product, causes), is_found(causes, a)
  require is_in(estate, a, from), is_in(estate, b, to), is_on(estate, b)
  require is_arc(estate, arc_between(estate, from, to, via))
  require is_followed(estate, product, arc_between(estate, from, to, via))
  claim is_found(causes, b)

  if from is :cluster(_) {
    follow(estate, product, causes, Arc { from: a, to: exit_of(estate, from), via: :membership })
  }

  follow(estate, product, causes, arc_between(estate, from, to, via))
  if to is :cluster(_) {
    follow(estate, product, causes, Arc { from: entry_of(estate, to), to: b, via: :membership })
  }
}

proof fn move_is_found(estate: Estate, product: Int, causes: [Cause?], a: Int, b: Int) {
  require is_closed(estate, product, causes), is_found(causes, a), can_move(estate, product, a, b)
  claim is_found(causes, b)

  if is_counted(estate, product, :cluster) and rules.share_a_cluster(estate, a, b) {
    if estate.hosts[a].cluster is some(at) {
      cross(estate, product, causes, a, b, :cluster(at), :cluster(at), :cluster(at))
    }
  }

  prove every at, link in estate.links {
    if is_counted(estate, product, link.kind) and rules.carries(estate, link, a, b) {
      is_found(causes, b)
    }
  } by {
    if is_in(estate, a, link.from) and is_in(estate, b, link.to) {
      cross(estate, product, causes, a, b, link.from, link.to, :link(at))
    } else {
      cross(estate, product, causes, a, b, link.to, link.from, :link(at))
    }
  }
}

proof fn found_within(estate: Estate, product: Size, causes: [Cause?], host: Int, moves: Int) {
  require is_closed(estate, product, causes), has_starts(estate, product, causes)
  require could_run_within(estate, product, host, moves)
  claim is_found(causes, host)
  decreases moves

  if moves <= 0 { return }
  if could_run_within(estate, product, host, moves - 1) {
    found_within(estate, product, causes, host, moves - 1)
  } else {
    prove every from in 0..estate.hosts.size {
      if could_run_within(estate, product, from, moves - 1)
          and can_move(estate, product, from, host) {
        is_found(causes, host)
      }
    } by {
      found_within(estate, product, causes, from, moves - 1)
      move_is_found(estate, product, causes, from, host)
    }
  }
}

proof fn closed_is_complete(estate: Estate, product: Size, causes: [Cause?]) {
  require is_closed(estate, product, causes), has_starts(estate, product, causes)
  claim every host in 0..estate.hosts.size {
    if could_run(estate, product, host) { is_found(causes, host) }
  }

  prove every host in 0..estate.hosts.size {
    every moves: rules.Moves {
      if could_run_within(estate, product, host, moves.count) { is_found(causes, host) }
    }
  } by {
    found_within(estate, product, causes, host, moves.count)
  }
}
