// Finds the hosts that a product could run on.
//
// A link between two clusters joins every host of one to every host of the other. So that those
// pairs needn't be listed, the search goes by *stops*. Each host is a stop, and each cluster has
// two: an exit, which its hosts lead to, and an entry, which leads to its hosts. They have to be
// separate, since leaving a cluster mustn't reach its other hosts unless the contract counts that.
// No arc leads to a host that's off.
import ./estate { Estate, Kind, Place }
import ./rules { can_move, could_run, could_run_within, is_counted, is_in, is_installed, is_on }

part proofs/reach

// The hosts come first, then the exits, and then the entries.
pub fn stop_count(estate: Estate) -> Int { estate.hosts.size + 2 * estate.clusters.size }

pub fn exit_of(estate: Estate, place: Place) -> Int {
  match place {
    :host(host) => host
    :cluster(cluster) => estate.hosts.size + cluster
  }
}

pub fn entry_of(estate: Estate, place: Place) -> Int {
  match place {
    :host(host) => host
    :cluster(cluster) => estate.hosts.size + estate.clusters.size + cluster
  }
}

fn is_off(estate: Estate, stop: Int) -> Bool { estate.hosts.get(stop) is some(host) and host.off }

pub type Via = membership | cluster(Size) | link(Size)
pub data Arc { from: Int, to: Int, via: Via }

pub fn Arc.is_followed(self, estate: Estate, counts: [Kind]) -> Bool {
  match @via {
    :membership => true
    :cluster(_) => counts.has(:cluster)
    :link(link) => counts.has(estate.links[link].kind)
  }
}

pub fn arcs_of(estate: Estate) -> List<Arc> {
  claim every arc: Arc { result.has(arc) == is_arc(estate, arc) }

  var arcs = membership_arcs(estate) + cluster_arcs(estate) + link_arcs(estate)
  arcs.retain(arc => not is_off(estate, arc.to))
  arcs
}

fn membership_arcs(estate: Estate) -> List<Arc> {
  claim every arc: Arc {
    result.has(arc) == is_membership_arc(estate, arc, estate.hosts.size)
  }

  var arcs = List<Arc>()
  for at, host in estate.hosts {
    cluster = host.cluster else continue
    arcs.push(Arc { from: at, to: exit_of(estate, :cluster(cluster)), via: :membership })
    arcs.push(Arc { from: entry_of(estate, :cluster(cluster)), to: at, via: :membership })
  }

  arcs
}

fn cluster_arcs(estate: Estate) -> List<Arc> {
  claim every arc: Arc {
    result.has(arc) == is_cluster_arc(estate, arc, estate.clusters.size)
  }

  var arcs = List<Arc>()
  for at in 0..estate.clusters.size {
    arcs.push(arc_between(estate, :cluster(at), :cluster(at), :cluster(at)))
  }

  arcs
}

fn link_arcs(estate: Estate) -> List<Arc> {
  claim every arc: Arc {
    result.has(arc) == is_link_arc(estate, arc, estate.links.size)
  }

  var arcs = List<Arc>()
  for at, link in estate.links {
    arcs.push(arc_between(estate, link.from, link.to, :link(at)))
    if link.two_way {
      arcs.push(arc_between(estate, link.to, link.from, :link(at)))
    }
  }

  arcs
}

fn arc_between(estate: Estate, from: Place, to: Place, via: Via) -> Arc {
  Arc { from: exit_of(estate, from), to: entry_of(estate, to), via }
}

// An estate's arcs, grouped by the stop that they leave. One network serves every product.
pub type Network { pub readonly estate: read Estate, arcs_from: List<List<Arc>> }
  claim @arcs_from.size == stop_count(@estate)
  claim every stop, arcs in @arcs_from {
    every arc: Arc { arcs.has(arc) == (arc.from == stop and is_arc(@estate, arc)) }
  }

pub fn Network.new(estate: Estate) -> Network {
  claim identical(result.estate, estate)

  var arcs_from = List.filled(stop_count(estate), List<Arc>())
  all = arcs_of(estate)
  for at, next in all {
    invariant every stop, arcs in arcs_from {
      every arc: Arc { arcs.has(arc) == (arc.from == stop and all[..at].has(arc)) }
    }

    arcs_from[next.from].push(next)
  }

  Network { estate, arcs_from }
}

// How a stop was first reached: from the workload at this position, or along an arc.
pub type Cause = installed(Size) | arc(Arc)

// Whether each cause is true: the workload has the product and is on that stop, or the arc is
// followed, and comes from a stop that was reached.
pub spec fn are_causes(estate: Estate, product: Size, causes: [Cause?]) -> Bool {
  causes.size == stop_count(estate) and every stop, cause in causes {
    match cause {
      none => true
      some(:installed(at)) => estate.workloads.get(at) is some(workload)
        and workload.host == stop
        and workload.products.has(product)
      some(:arc(arc)) => arc.to == stop
        and is_arc(estate, arc)
        and is_followed(estate, product, arc)
        and is_found(causes, arc.from)
    }
  }
}

// Returns a cause for each stop that the product reaches. The search is breadth first, so following
// causes back gives a short way from an installation.
pub fn Network.search(self, product: Size) -> List<Cause?> {
  require product < @estate.contracts.size
  claim result.size == stop_count(@estate) and are_causes(@estate, product, result)
  claim every host in 0..@estate.hosts.size {
    (result[host] is not none) == could_run(@estate, product, host)
  }

  var causes = List<Cause?>.filled(stop_count(@estate), none), found = List<Int>()
  for at, workload in @estate.workloads {
    invariant every done in 0..at { has_start(@estate, product, causes, done) }

    if workload.products.has(product)
        and causes[workload.host] is none
        and not is_off(@estate, workload.host) {
      causes[workload.host] = :installed(at)
      found.push(workload.host)
    }
  }

  counts = @estate.contracts[product].counts
  var next = 0
  while next < found.size {
    // Only reachable stops have been found, and all that the first `next` lead to has been.
    invariant is_sound(@estate, product, causes) and lists_all(found, causes)
    invariant every done in 0..next { is_explored(@estate, product, causes, found[done]) }

    stop = found[next]
    for at, arc in @arcs_from[stop] {
      invariant every done in 0..next { is_explored(@estate, product, causes, found[done]) }
      invariant are_causes(@estate, product, causes)
      invariant every done in @arcs_from[stop][..at] {
        if is_followed(@estate, product, done) { is_found(causes, done.to) }
      }

      if causes[arc.to] is none and arc.is_followed(@estate, counts) {
        proof arc_keeps_reachable(@estate, product, arc)
        causes[arc.to] = :arc(arc)
        found.push(arc.to)
      }
    }

    next += 1
  }

  proof closed_is_complete(@estate, product, causes)
  causes
}
