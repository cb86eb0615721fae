// Says why each host on a bill is there.
import ./estate { Estate }
import ./reach { Cause, Network, Via, are_causes }
import ./rules { carries, could_run, is_counted, is_in }

// The move that leads to a host: from another host, within a cluster or over a link.
pub data Step { from: Size, via: Via }

// `workload` is an installation that can reach the host. `step` is the last move on its way there,
// and is none if the workload is on that host already.
pub data Reason { host: Size, workload: Size, step: Step? }

// Whether the product's contract counts the step, and it leads to the host.
pub spec fn leads_to(estate: Estate, product: Int, step: Step, host: Int) -> Bool {
  match step.via {
    :membership => false
    :cluster(cluster) => is_counted(estate, product, :cluster)
      and is_in(estate, step.from, :cluster(cluster))
      and is_in(estate, host, :cluster(cluster))
    :link(at) => estate.links.get(at) is some(link)
      and is_counted(estate, product, link.kind)
      and carries(estate, link, step.from, host)
  }
}

pub spec fn is_true(reason: Reason, estate: Estate, product: Size) -> Bool {
  workload = estate.workloads.get(reason.workload) else return false
  workload.products.has(product) and match reason.step {
    none => workload.host == reason.host
    some(step) =>
      could_run(estate, product, step.from) and leads_to(estate, product, step, reason.host)
  }
}

pub spec fn charged_hosts(estate: Estate, product: Int, count: Int) -> [Int] {
  range_list(0, count).filter(host => could_run(estate, product, host))
}

// Returns a reason for each host that the product could run on, in order.
pub fn reasons_for(network: Network, product: Size) -> List<Reason> {
  claim result.map(reason => Int(reason.host))
    == charged_hosts(network.estate, product, network.estate.hosts.size)
  claim every reason in result { is_true(reason, network.estate, product) }

  estate = network.estate
  causes = network.search(product)
  var reasons = List<Reason>()
  for host in 0..estate.hosts.size {
    if causes[host] is none { continue }
    step = last_step(estate, product, causes, host)
    reasons.push(Reason { host, workload: origin(causes, host), step })
  }

  reasons
}

fn origin(causes: [Cause?], host: Size) -> Size {
  require host < causes.size
  claim any cause in causes { cause is some(:installed(workload)) and workload == result }
  claim if causes[host] is some(:installed(workload)) { result == workload }

  var stop: Int = host
  loop {
    match causes[stop] else panic("a cause leads back to a stop that was reached") {
      :installed(workload) => return workload
      :arc(arc) => stop = arc.from
    }
  }
}

// A move is one arc, which may have a cluster's exit before it and an entry after it.
fn last_step(estate: Estate, product: Size, causes: [Cause?], host: Size) -> Step? {
  proved require are_causes(estate, product, causes),
    host < estate.hosts.size,
    causes[host] is not none
  claim match result {
    none => causes[host] is some(:installed(_))
    some(step) => step.from < estate.hosts.size
      and causes[step.from] is not none
      and leads_to(estate, product, step, host)
  }

  var stop: Int = host, via = Via.membership
  while causes[stop] is some(:arc(arc)) {
    invariant is_on_the_way(estate, product, stop, via, host)

    if arc.via is not :membership { via = arc.via }
    if arc.from < estate.hosts.size { return Step { from: arc.from, via } }
    stop = arc.from
  }

  none
}

// Going back from a host, the stops are the host itself, its cluster's entry, and then the exit of
// a cluster from any of whose hosts `via` leads there.
spec fn is_on_the_way(estate: Estate, product: Int, stop: Int, via: Via, host: Int) -> Bool {
  (hosts, clusters) = (estate.hosts.size, estate.clusters.size)
  if stop < hosts { return stop == host }
  if stop >= hosts + clusters {
    return estate.hosts.get(host) is some(end)
      and end.cluster is some(entered)
      and entered == stop - hosts - clusters
  }

  every from, start in estate.hosts {
    if start.cluster is some(left) and left == stop - hosts {
      leads_to(estate, product, Step { from, via }, host)
    }
  }
}
