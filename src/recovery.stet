// Answers questions about required recovery sites, for plans and suggestions: whether a workload
// has its site, which hosts it could move to, whether a link can be cut, and whose site a host is
// in. The database keeps the same rule for the changes that are really made.
//
// Call `is_protected` to decide whether a workload has its site. It's proved against rules.stet.
// `safe_hosts` answers that for many hosts at once, and is only for the search for moves.
import ./estate { Estate, Link, Place, Workload }
import ./reach
import ./rules {
  can_recover, carries, has_link_cut, has_recovery_site, is_in, is_on, keeps_recovery_sites,
  leads_to_site, names_site_owner,
}

// Whether `inner` is `outer`, or one of its hosts.
fn encloses(estate: Estate, outer: Place, inner: Place) -> Bool {
  outer == inner
    or (inner is :host(host)
      and outer is :cluster(cluster)
      and estate.hosts[host].cluster == cluster)
}

// Whether the site has a host that's on.
fn has_standby(estate: Estate, site: Place) -> Bool {
  claim result
    == any host in 0..estate.hosts.size { is_in(estate, host, site) and is_on(estate, host) }

  match site {
    :host(host) => host < estate.hosts.size and not estate.hosts[host].off
    :cluster(cluster) => estate.hosts.any(host => host.cluster == cluster and not host.off)
  }
}

// Whether a workload on this host would have the site, given a link to it.
fn is_usable_site(estate: Estate, site: Place, host: Size) -> Bool {
  has_standby(estate, site) and not encloses(estate, site, :host(host))
}

// The cluster of a host that's in one, and otherwise the place itself.
fn widened(estate: Estate, place: Place) -> Place {
  if place is :host(host) and estate.hosts[host].cluster is some(cluster) {
    :cluster(cluster)
  } else {
    place
  }
}

// ## Whether a workload has its site

spec fn is_failover(link: Link, way: (Place, Place)) -> Bool {
  link.kind is :recovery
    and (way == (link.from, link.to) or (link.two_way and way == (link.to, link.from)))
}

// The start and the end of each way that a recovery link can be taken. Make it once for an estate's
// links, so that no workload has to search through them.
pub type Failovers { ways: Set<(Place, Place)> }

pub spec fn Failovers.are_of(self, links: [Link]) -> Bool {
  every way: (Place, Place) {
    @ways.has(way) == any link in links { is_failover(link, way) }
  }
}

pub fn Failovers.new(links: [Link]) -> Failovers {
  claim result.are_of(links)

  var ways = Set<(Place, Place)>()
  for at, link in links {
    invariant every way: (Place, Place) {
      ways.has(way) == any done in links[..at] { is_failover(done, way) }
    }

    if link.kind is not :recovery { continue }
    ways.add((link.from, link.to))
    if link.two_way { ways.add((link.to, link.from)) }
  }

  Failovers { ways }
}

// Whether the workload would have its site, on the host that it names.
pub fn is_protected(estate: Estate, workload: Workload, failovers: Failovers) -> Bool {
  require workload.host < estate.hosts.size
  proved require failovers.are_of(estate.links)
  claim result == has_recovery_site(estate, workload)

  // If its host goes down, it has another that's on, and a link to every host of the site.
  claim if result and workload.recovery_site is some(required) {
    (any standby in 0..estate.hosts.size {
      standby != workload.host and is_on(estate, standby) and is_in(estate, standby, required)
    })
      and every standby in 0..estate.hosts.size {
        if is_in(estate, standby, required) {
          any link in estate.links {
            link.kind is :recovery and carries(estate, link, workload.host, standby)
          }
        }
      }
  }

  site = workload.recovery_site else return true
  if not is_usable_site(estate, site, workload.host) { return false }
  here = Place.host(workload.host)
  (around_here, around_site) = (widened(estate, here), widened(estate, site))
  failovers.ways.has((here, site))
    or failovers.ways.has((here, around_site))
    or failovers.ways.has((around_here, site))
    or failovers.ways.has((around_here, around_site))
}

// The position of the first workload that doesn't have its site.
pub fn first_unprotected(estate: Estate) -> Size? {
  claim if result is some(at) {
    at < estate.workloads.size and not has_recovery_site(estate, estate.workloads[at])
  }

  claim every workload in estate.workloads[..result else estate.workloads.size] {
    has_recovery_site(estate, workload)
  }

  failovers = Failovers(estate.links)
  estate.workloads.find_where(workload => not is_protected(estate, workload, failovers))
}

// ## Moves

// Those of the candidates on which the workload would have its site. The search for moves asks this
// of up to 10,000 workloads and 5,000 hosts, and calling `is_protected` for each pair is too slow.
//
// It has no claim, and is only tested. A move to a host that it wrongly allows would be dropped,
// since `is_protected` checks each suggestion. So a slip here could only miss a saving.
pub fn safe_hosts(estate: Estate, workload: Workload, candidates: [Size]) -> List<Size> {
  site = workload.recovery_site else return copy candidates
  if not has_standby(estate, site) { return [] }
  var is_linked = List.filled(reach.stop_count(estate), false)
  for link in estate.links {
    if link.kind is not :recovery { continue }
    if encloses(estate, link.to, site) { is_linked[reach.exit_of(estate, link.from)] = true }
    if link.two_way and encloses(estate, link.from, site) {
      is_linked[reach.exit_of(estate, link.to)] = true
    }
  }

  var hosts = List<Size>()
  for at in candidates {
    is_cluster_linked = estate.hosts[at].cluster is some(cluster)
      and is_linked[reach.exit_of(estate, :cluster(cluster))]
    if (is_linked[at] or is_cluster_linked) and not encloses(estate, site, :host(at)) {
      hosts.push(at)
    }
  }

  hosts
}

// The first name of a workload whose site is the host, or the host's cluster.
pub fn site_owner(estate: Estate, host: Size) -> Text? {
  require host < estate.hosts.size
  claim names_site_owner(estate, host, result)

  estate.workloads
    .filter(
      workload => workload.recovery_site is some(site) and encloses(estate, site, :host(host))
    )
    .map(workload => workload.name)
    .min()
}

// ## Cuts

fn fails_over(estate: Estate, link: Link, host: Size, site: Place) -> Bool {
  here = Place.host(host)
  link.kind is :recovery
    and ((encloses(estate, link.from, here) and encloses(estate, link.to, site))
      or (link.two_way and encloses(estate, link.to, here) and encloses(estate, link.from, site)))
}

// Whether every workload that the link protects has another link that would do.
pub fn can_cut(estate: Estate, cut: Size) -> Bool {
  require cut < estate.links.size
  claim every after: Estate {
    if has_link_cut(estate, cut, after) { result == keeps_recovery_sites(estate, after) }
  }

  for at, workload in estate.workloads {
    invariant every done in estate.workloads[..at] { not loses_site(estate, done, cut) }

    if needs(estate, workload, cut) { return false }
  }

  true
}

// Whether the workload has its site by this link, and by no other. `Failovers` can't tell, since
// two links may go the same way.
fn needs(estate: Estate, workload: Workload, cut: Size) -> Bool {
  require workload.host < estate.hosts.size, cut < estate.links.size
  claim result == loses_site(estate, workload, cut)

  site = workload.recovery_site else return false
  if not fails_over(estate, estate.links[cut], workload.host, site) { return false }
  for at, link in estate.links {
    if at != cut and fails_over(estate, link, workload.host, site) { return false }
  }

  is_usable_site(estate, site, workload.host)
}

spec fn loses_site(estate: Estate, workload: Workload, cut: Int) -> Bool {
  site = workload.recovery_site else return false
  can_recover(estate, workload.host, site) and every at, link in estate.links {
    at == cut or not leads_to_site(estate, link, workload.host, site)
  }
}
