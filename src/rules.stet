// The spec's rules, written as plainly as they can be. Claims are stated in these terms, and none
// of this runs. Keep it apart from the code, so that one slip can't change both.
import ./estate { Estate, Kind, Link, Place, Workload }

// ## Where a product could run

pub spec fn is_on(estate: Estate, host: Int) -> Bool {
  estate.hosts.get(host) is some(machine) and not machine.off
}

pub spec fn is_in(estate: Estate, host: Int, place: Place) -> Bool {
  0 <= host < estate.hosts.size and match place {
    :host(only) => host == only
    :cluster(cluster) => estate.hosts[host].cluster is some(own) and own == cluster
  }
}

pub spec fn share_a_cluster(estate: Estate, a: Int, b: Int) -> Bool {
  0 <= a < estate.hosts.size
    and estate.hosts[a].cluster is some(cluster)
    and is_in(estate, b, :cluster(cluster))
}

pub spec fn carries(estate: Estate, link: Link, from: Int, to: Int) -> Bool {
  (is_in(estate, from, link.from) and is_in(estate, to, link.to))
    or (link.two_way and is_in(estate, from, link.to) and is_in(estate, to, link.from))
}

pub spec fn is_counted(estate: Estate, product: Int, kind: Kind) -> Bool {
  0 <= product < estate.contracts.size and estate.contracts[product].counts.has(kind)
}

// Whether one move of a kind that the product's contract counts leads from one host to another.
// Nothing can move to a host that's off, and so nothing can move through it.
pub spec fn can_move(estate: Estate, product: Int, from: Int, to: Int) -> Bool {
  is_on(estate, to)
    and ((is_counted(estate, product, :cluster) and share_a_cluster(estate, from, to))
      or any link in estate.links {
        is_counted(estate, product, link.kind) and carries(estate, link, from, to)
      })
}

pub spec fn is_installed(estate: Estate, product: Int, host: Int) -> Bool {
  any workload in estate.workloads {
    workload.host == host and any installed in workload.products { installed == product }
  }
}

pub spec data Moves { count: Int }

pub spec fn could_run_within(estate: Estate, product: Int, host: Int, moves: Int) -> Bool {
  decreases moves

  if moves <= 0 {
    return is_on(estate, host) and is_installed(estate, product, host)
  }

  could_run_within(estate, product, host, moves - 1) or any from in 0..estate.hosts.size {
    could_run_within(estate, product, from, moves - 1) and can_move(estate, product, from, host)
  }
}

// Whether any number of counted moves, or none, leads to the host from an installation.
pub spec fn could_run(estate: Estate, product: Int, host: Int) -> Bool {
  any moves: Moves { could_run_within(estate, product, host, moves.count) }
}

// ## What that costs

pub spec fn cores_owed_for(estate: Estate, product: Int, host: Int) -> Int {
  if estate.hosts.get(host) is some(machine) and could_run(estate, product, host) {
    machine.cores
  } else {
    0
  }
}

// The sum is over hosts, and not over installations, so each host counts once.
pub spec fn cores_owed(estate: Estate, product: Int) -> Int {
  range_list(0, estate.hosts.size).sum(host => cores_owed_for(estate, product, host))
}

pub spec fn cents_owed_for(estate: Estate, product: Int) -> Int {
  contract = estate.contracts.get(product) else return 0
  contract.price_per_core.units * cores_owed(estate, product)
}

pub spec fn cents_owed(estate: Estate) -> Int {
  range_list(0, estate.contracts.size).sum(product => cents_owed_for(estate, product))
}

// ## Recovery

// Whether one end of a link stands for the whole site. A host never stands for a cluster, even if
// it's the only one there today.
pub spec fn covers(estate: Estate, end: Place, site: Place) -> Bool {
  end == site or (site is :host(host) and is_in(estate, host, end))
}

pub spec fn leads_to_site(estate: Estate, link: Link, host: Int, site: Place) -> Bool {
  link.kind is :recovery
    and ((is_in(estate, host, link.from) and covers(estate, link.to, site))
      or (link.two_way and is_in(estate, host, link.to) and covers(estate, link.from, site)))
}

// The site has a host that's on, this host is outside it, and one recovery link leads from here to
// all of it. The database refuses a workload for which this is false.
pub spec fn can_recover(estate: Estate, host: Int, site: Place) -> Bool {
  (any standby in 0..estate.hosts.size { is_in(estate, standby, site) and is_on(estate, standby) })
    and not is_in(estate, host, site)
    and any link in estate.links { leads_to_site(estate, link, host, site) }
}

pub spec fn has_recovery_site(estate: Estate, workload: Workload) -> Bool {
  site = workload.recovery_site else return true
  can_recover(estate, workload.host, site)
}

// Whether the workload's required recovery site is the host, or the host's cluster.
pub spec fn fails_over_to(estate: Estate, workload: Workload, host: Int) -> Bool {
  workload.recovery_site is some(site) and is_in(estate, host, site)
}

// It's the first name in byte order of a workload that fails over to the host, or none if none
// does.
pub spec fn names_site_owner(estate: Estate, host: Int, owner: Text?) -> Bool {
  match owner {
    none => every workload in estate.workloads { not fails_over_to(estate, workload, host) }
    some(name) => (any workload in estate.workloads {
      workload.name == name and fails_over_to(estate, workload, host)
    })
      and every workload in estate.workloads {
        if fails_over_to(estate, workload, host) { name <= workload.name }
      }
  }
}

pub spec fn keeps_recovery_sites(before: Estate, after: Estate) -> Bool {
  after.workloads.size == before.workloads.size and every at, workload in before.workloads {
    after.workloads[at].recovery_site == workload.recovery_site
      and if has_recovery_site(before, workload) {
        has_recovery_site(after, after.workloads[at])
      } else {
        true
      }
  }
}

// ## Changes

pub spec fn has_link_added(before: Estate, link: Link, after: Estate) -> Bool {
  after.links == before.links + [link]
    and after.clusters == before.clusters
    and after.hosts == before.hosts
    and after.contracts == before.contracts
    and after.workloads == before.workloads
}

pub spec fn has_link_cut(before: Estate, link: Int, after: Estate) -> Bool {
  0 <= link < before.links.size
    and after.links == before.links.without(link)
    and after.clusters == before.clusters
    and after.hosts == before.hosts
    and after.contracts == before.contracts
    and after.workloads == before.workloads
}

// A workload can only be moved to a host that's on.
pub spec fn has_workload_moved(before: Estate, workload: Int, to: Size, after: Estate) -> Bool {
  0 <= workload < before.workloads.size
    and is_on(before, to)
    and after.workloads == before.workloads.with_item_at(workload, Workload {
      ..before.workloads[workload],
      host: to,
    })
    and after.clusters == before.clusters
    and after.hosts == before.hosts
    and after.contracts == before.contracts
    and after.links == before.links
}

// ## Replies

pub spec fn host_name(estate: Estate, host: Int) -> Text {
  machine = estate.hosts.get(host) else return ""
  machine.name
}
