// Says why each host on a bill is there.
import ./reach { Cause, Network, Via }

// The move that leads to a host: from another host, within a cluster or over a link.
pub data Step { from: Size, via: Via }

// `workload` is an installation that can reach the host. `step` is the last move on its way there,
// and is none if the workload is on that host already.
pub data Reason { host: Size, workload: Size, step: Step? }

// Returns a reason for each host that the product could run on, in order.
pub fn reasons_for(network: Network, product: Size) -> List<Reason> {
  causes = network.search(product)
  host_count = network.estate.hosts.size
  var reasons = List<Reason>()
  for host in 0..host_count {
    if causes[host] is none { continue }
    step = last_step(causes, host, host_count)
    reasons.push(Reason { host, workload: origin(causes, host), step })
  }

  reasons
}

fn origin(causes: [Cause?], host: Size) -> Size {
  var stop: Int = host
  loop {
    match causes[stop] else panic("a cause leads back to a stop that was reached") {
      :installed(workload) => return workload
      :arc(arc) => stop = arc.from
    }
  }
}

// A move is one arc, which may have a cluster's exit before it and an entry after it.
fn last_step(causes: [Cause?], host: Size, host_count: Size) -> Step? {
  var stop: Int = host, via = Via.membership
  while causes[stop] is some(:arc(arc)) {
    if arc.via is not :membership { via = arc.via }
    if arc.from < host_count { return Step { from: arc.from, via } }
    stop = arc.from
  }

  none
}
