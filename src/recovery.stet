// Decides whether a change would take away a workload's required recovery site. The database keeps
// the same rule for the changes that are really made.
import ./estate { Estate, Link, Place, Workload }
import ./reach
import ./rules { carries, has_recovery_site, is_in }

// Whether `inner` is `outer`, or one of its hosts.
fn encloses(estate: Estate, outer: Place, inner: Place) -> Bool {
  outer == inner
    or (inner is :host(host)
      and outer is :cluster(cluster)
      and estate.hosts[host].cluster == cluster)
}

fn overlaps(estate: Estate, a: Place, b: Place) -> Bool {
  encloses(estate, a, b) or encloses(estate, b, a)
}

fn fails_over(estate: Estate, link: Link, host: Size, site: Place) -> Bool {
  here = Place.host(host)
  link.kind is :recovery
    and ((encloses(estate, link.from, here) and encloses(estate, link.to, site))
      or (link.two_way and encloses(estate, link.to, here) and encloses(estate, link.from, site)))
}

// Whether the workload would have its site, on the host that it names.
pub fn is_protected(estate: Estate, workload: Workload) -> Bool {
  require workload.host < estate.hosts.size
  claim if result { has_recovery_site(estate, workload) }

  site = workload.recovery_site else return true
  not encloses(estate, site, :host(workload.host))
    and estate.links.any(link => fails_over(estate, link, workload.host, site))
}

// The hosts on which the workload would have its site, in order.
pub fn safe_hosts(estate: Estate, workload: Workload) -> List<Size> {
  site = workload.recovery_site else return List.filled_by(estate.hosts.size, host => host)
  var is_linked = List.filled(reach.stop_count(estate), false)
  for link in estate.links {
    if link.kind is not :recovery { continue }
    if encloses(estate, link.to, site) { is_linked[reach.exit_of(estate, link.from)] = true }
    if link.two_way and encloses(estate, link.from, site) {
      is_linked[reach.exit_of(estate, link.to)] = true
    }
  }

  var hosts = List<Size>()
  for at, host in estate.hosts {
    is_cluster_linked =
      host.cluster is some(cluster) and is_linked[reach.exit_of(estate, :cluster(cluster))]
    if (is_linked[at] or is_cluster_linked) and not encloses(estate, site, :host(at)) {
      hosts.push(at)
    }
  }

  hosts
}

// Whether the link is a way to any part of the workload's site.
fn may_need(estate: Estate, workload: Workload, link: Link) -> Bool {
  site = workload.recovery_site else return false
  here = Place.host(workload.host)
  link.kind is :recovery
    and ((encloses(estate, link.from, here) and overlaps(estate, link.to, site))
      or (link.two_way and encloses(estate, link.to, here) and overlaps(estate, link.from, site)))
}

// Whether every workload that the link protects has another link that would do.
pub fn can_cut(estate: Estate, cut: Size) -> Bool {
  require cut < estate.links.size
  claim if result {
    every after: Estate {
      if rules.has_link_cut(estate, cut, after) { rules.keeps_recovery_sites(estate, after) }
    }
  }

  for at, workload in estate.workloads {
    invariant every done in estate.workloads[..at] { can_spare(estate, done, cut) }

    if may_need(estate, workload, estate.links[cut]) and not has_other_link(estate, workload, cut) {
      return false
    }
  }

  true
}

fn has_other_link(estate: Estate, workload: Workload, cut: Size) -> Bool {
  require workload.host < estate.hosts.size
  claim if result { can_spare(estate, workload, cut) }

  site = workload.recovery_site else return true
  for at, link in estate.links {
    if at != cut and fails_over(estate, link, workload.host, site) { return true }
  }

  false
}

// Whether each host of the site that the link leads to has another link too.
spec fn can_spare(estate: Estate, workload: Workload, cut: Int) -> Bool {
  site = workload.recovery_site else return true
  link = estate.links.get(cut) else return true
  every host in 0..estate.hosts.size {
    if is_in(estate, host, site)
        and link.kind is :recovery
        and carries(estate, link, workload.host, host) {
      any at, other in estate.links {
        at != cut and other.kind is :recovery and carries(estate, other, workload.host, host)
      }
    }
  }
}
