// A slow, plain version of the spec, and small random estates to compare the code with it on.
// It calls none of the code that it checks.
import random
import ./estate { Contract, Estate, Host, Kind, Link, Money, Place, Workload }
import ./suggestions { Suggestion }

pub fn hosts_in(estate: Estate, place: Place) -> List<Size> {
  var hosts = List<Size>()
  for at, host in estate.hosts {
    if place == :host(at) or (host.cluster is some(cluster) and place == :cluster(cluster)) {
      hosts.push(at)
    }
  }

  hosts
}

fn live_hosts_in(estate: Estate, place: Place) -> List<Size> {
  hosts_in(estate, place).filter(host => not estate.hosts[host].off)
}

// Every pair of hosts that one move of these kinds leads between.
pub fn moves(estate: Estate, kinds: [Kind]) -> List<(Size, Size)> {
  var ends = List<(Place, Place)>()
  if kinds.has(:cluster) {
    for at in 0..estate.clusters.size { ends.push((:cluster(at), :cluster(at))) }
  }

  for link in estate.links {
    if not kinds.has(link.kind) { continue }
    ends.push((link.from, link.to))
    if link.two_way { ends.push((link.to, link.from)) }
  }

  var pairs = List<(Size, Size)>()
  for (from, to) in ends {
    for a in live_hosts_in(estate, from) {
      for b in live_hosts_in(estate, to) { pairs.push((a, b)) }
    }
  }

  pairs
}

pub fn reached(estate: Estate, product: Size) -> Set<Size> {
  var hosts = Set<Size>()
  for workload in estate.workloads {
    if workload.products.has(product) { hosts.add(workload.host) }
  }

  pairs = moves(estate, estate.contracts[product].counts)
  for _ in estate.hosts {
    for (from, to) in pairs {
      if hosts.has(from) { hosts.add(to) }
    }
  }

  hosts
}

pub fn cents(estate: Estate) -> Int {
  var total = 0
  for product, contract in estate.contracts {
    for host in reached(estate, product) {
      total += estate.hosts[host].cores * contract.price_per_core.units
    }
  }

  total
}

fn with_cluster(estate: Estate, place: Place) -> List<Place> {
  if place is :host(host) and estate.hosts[host].cluster is some(cluster) {
    [place, :cluster(cluster)]
  } else {
    [place]
  }
}

pub fn can_recover(estate: Estate, host: Size, site: Place) -> Bool {
  if live_hosts_in(estate, site).is_empty() or hosts_in(estate, site).has(host) { return false }
  (starts, ends) = (with_cluster(estate, :host(host)), with_cluster(estate, site))
  estate.links.any(link => {
    is_forward = starts.has(link.from) and ends.has(link.to)
    is_backward = link.two_way and starts.has(link.to) and ends.has(link.from)
    link.kind == :recovery and (is_forward or is_backward)
  })
}

pub fn has_recovery_sites(estate: Estate) -> Bool {
  estate.workloads.all(workload => {
    can_recover(estate, workload.host, workload.recovery_site else return true)
  })
}

// The names of the workloads whose recovery site is the host or its cluster, in byte order.
pub fn site_owners(estate: Estate, host: Size) -> List<Text> {
  var names = List<Text>()
  for workload in estate.workloads {
    if workload.recovery_site is some(site) and hosts_in(estate, site).has(host) {
      names.push(workload.name)
    }
  }

  names.sorted()
}

pub fn off_hosts_are_empty(estate: Estate) -> Bool {
  estate.workloads.all(workload => not estate.hosts[workload.host].off)
}

pub fn is_allowed(estate: Estate) -> Bool {
  has_recovery_sites(estate) and off_hosts_are_empty(estate)
}

pub fn with_switch(estate: Estate, at: Size, off: Bool) -> Estate {
  with_edit(estate, :host(at, Host { ..estate.hosts[at], off }))
}

pub fn without_link(estate: Estate, link: Size) -> Estate {
  var links = copy estate.links
  _ = links.remove(link)
  Estate { ..estate, links }
}

pub fn with_link(estate: Estate, link: Link) -> Estate {
  Estate { ..estate, links: estate.links + [link] }
}

pub fn with_move(estate: Estate, workload: Size, to: Size) -> Estate {
  var workloads = copy estate.workloads
  workloads[workload].host = to
  Estate { ..estate, workloads }
}

// For each workload that can save by moving: that workload, its best host, and the cents saved.
pub fn best_moves(estate: Estate, price: fn(Estate) -> Int) -> List<(Size, Size, Int)> {
  before = price(estate)
  var best = List<(Size, Size, Int)>()
  for workload in 0..estate.workloads.size {
    var choice: Size = 0, most = 0
    for host in 0..estate.hosts.size {
      after = with_move(estate, workload, host)
      saving = before - price(after)
      if saving > most and is_allowed(after) {
        choice = host
        most = saving
      }
    }

    if most > 0 { best.push((workload, choice, most)) }
  }

  best
}

// Tries every change, and keeps those that are safe and save something.
pub fn every_suggestion(estate: Estate, price: fn(Estate) -> Int) -> List<Suggestion> {
  var found = List<Suggestion>()
  for link in 0..estate.links.size {
    after = without_link(estate, link)
    saved = price(estate) - price(after)
    if saved > 0 and has_recovery_sites(after) {
      found.push(Suggestion { change: :cut(link), saving: Money.units(saved) })
    }
  }

  for (workload, to, saved) in best_moves(estate, price) {
    found.push(Suggestion { change: :move(workload, to), saving: Money.units(saved) })
  }

  found.sorted_by(suggestion => -suggestion.saving.units)
}

// ## Random estates

fn pick(edit rng: random.Rng, count: Size) -> Size { rng.below(count) }

fn random_place(edit rng: random.Rng, hosts: Size, clusters: Size) -> Place {
  if rng.below(2) == 0 { :host(pick(edit rng, hosts)) } else { :cluster(pick(edit rng, clusters)) }
}

pub fn random_link(edit rng: random.Rng, name: Str, hosts: Size, clusters: Size) -> Link {
  from = random_place(edit rng, hosts, clusters)
  var to = from
  while to == from { to = random_place(edit rng, hosts, clusters) }
  kind: Kind = if rng.below(2) == 0 { :migration } else { :recovery }
  Link { name, kind, from, to, two_way: rng.below(3) == 0 }
}

// It may have empty clusters, lone hosts, cycles, parallel links, free products and tied prices.
// Some have hosts that are off. `scale` multiplies how many clusters, hosts and links it
// may have.
pub fn random_estate(edit rng: random.Rng, scale: Size = 1) -> Estate {
  clusters = List.filled_by(1 + rng.below(4 * scale), at => "c{at}")
  hosts = List.filled_by(1 + rng.below(9 * scale), at => Host {
    name: "h{at}",
    cores: 1 + rng.below(8),
    cluster: if rng.below(4) == 0 { none } else { pick(edit rng, clusters.size) },
  })

  links = List.filled_by(
    rng.below(9 * scale),
    at => random_link(edit rng, "l{at}", hosts.size, clusters.size),
  )
  contracts = List.filled_by(1 + rng.below(3), at => Contract {
    product: "p{at}",
    price_per_core: Money.units(333 * rng.below(5)),
    counts: Kind.all.filter(_ => rng.below(3) > 0),
  })

  var workloads = List<Workload>()
  for at in 0..rng.below(5) {
    var products = List<Size>()
    for product in 0..contracts.size {
      if rng.below(2) == 0 { products.push(product) }
    }

    workloads.push(Workload {
      name: "w{at}",
      host: pick(edit rng, hosts.size),
      products,
      recovery_site: none,
    })
  }

  // Most workloads that could have a recovery site require one.
  without_sites = Estate { clusters, hosts, links, contracts, workloads }
  for edit workload in workloads {
    for _ in 0..6 {
      site = random_place(edit rng, hosts.size, clusters.size)
      if can_recover(without_sites, workload.host, site) { workload.recovery_site = site }
    }
  }

  var estate = Estate { ..without_sites, workloads }
  if rng.below(2) == 0 { return estate }
  for at in 0..hosts.size {
    switched = with_switch(estate, at, off: true)
    if rng.below(2) == 0 and is_allowed(switched) { estate = switched }
  }

  estate
}

pub fn random_estate_with_a_site(edit rng: random.Rng) -> Estate {
  loop {
    estate = random_estate(edit rng)
    if estate.workloads.any(workload => workload.recovery_site is not none) { return estate }
  }
}

// These are in order of their bytes, which is neither a dictionary's order nor that of numbers.
const awkward_names: List<Text> = [
  "-z", "10", "9", "_", "a", "a-z", "a.b", "a0", "a_b", "ab", "b", "null",
]

fn random_names(edit rng: random.Rng, count: Size) -> List<Text> {
  var names = copy awkward_names
  rng.shuffle(edit names)
  names.first_items(count).sorted()
}

// Records of different kinds then share names, so a name from the wrong list would still look real.
pub fn with_awkward_names(edit rng: random.Rng, take estate: Estate) -> Estate {
  Estate { clusters, hosts, links, contracts, workloads } = take estate
  host_names = random_names(edit rng, hosts.size)
  link_names = random_names(edit rng, links.size)
  products = random_names(edit rng, contracts.size)
  workload_names = random_names(edit rng, workloads.size)
  Estate {
    clusters: random_names(edit rng, clusters.size),
    hosts: List.filled_by(hosts.size, at => Host { ..hosts[at], name: host_names[at] }),
    links: List.filled_by(links.size, at => Link { ..links[at], name: link_names[at] }),
    contracts: List.filled_by(contracts.size, at => Contract {
      ..contracts[at],
      product: products[at],
    }),
    workloads: List.filled_by(workloads.size, at => Workload {
      ..workloads[at],
      name: workload_names[at],
    }),
  }
}

pub fn random_named_estate(edit rng: random.Rng) -> Estate {
  drawn = random_estate(edit rng)
  with_awkward_names(edit rng, drawn)
}

// It has a host that can be switched off, which would lower the bill.
pub fn random_estate_with_a_spare(edit rng: random.Rng) -> Estate {
  loop {
    estate = random_named_estate(edit rng)
    for at in 0..estate.hosts.size {
      switched = with_switch(estate, at, off: true)
      if is_allowed(switched) and cents(switched) < cents(estate) { return estate }
    }
  }
}

// A workload would save by moving to a host that's in the recovery sites of two or more others.
pub fn random_estate_with_a_move_onto_a_site(edit rng: random.Rng) -> Estate {
  loop {
    estate = random_named_estate(edit rng)
    if best_moves(estate, cents).any(((_, to, _)) => site_owners(estate, to).size >= 2) {
      return estate
    }
  }
}

// ## Random edits

// A record that's put in place of the one at a position.
pub type Edit = host(Size, Host) | link(Size, Link) | workload(Size, Workload)

pub fn with_edit(estate: Estate, change: Edit) -> Estate {
  Estate { clusters, hosts, links, contracts, workloads } = estate
  var new_hosts = copy hosts, new_links = copy links, new_workloads = copy workloads
  match change {
    :host(at, host) => new_hosts[at] = host
    :link(at, link) => new_links[at] = link
    :workload(at, workload) => new_workloads[at] = workload
  }

  Estate { clusters, hosts: new_hosts, links: new_links, contracts, workloads: new_workloads }
}

// The cluster or recovery site that's saved for the record which an edit replaces. A request that
// leaves its field out is refused if there's one.
pub fn place_at_stake(estate: Estate, change: Edit) -> Place? {
  match change {
    :host(at, _) => :cluster(try estate.hosts[at].cluster)
    :link(_, _) => none
    :workload(at, _) => estate.workloads[at].recovery_site
  }
}

pub type EditKind =
  | host_cluster
  | host_off
  | link_kind
  | link_from
  | link_to
  | link_direction
  | link_two_way
  | workload_host
  | workload_site

// The estate has to have a link and a workload.
pub fn random_edit(edit rng: random.Rng, estate: Estate, kind: EditKind) -> Edit {
  (host_at, link_at, workload_at) = (
    pick(edit rng, estate.hosts.size),
    pick(edit rng, estate.links.size),
    pick(edit rng, estate.workloads.size),
  )
  (link, workload) = (estate.links[link_at], estate.workloads[workload_at])
  place = random_place(edit rng, estate.hosts.size, estate.clusters.size)
  match kind {
    :host_cluster => :host(host_at, Host {
      ..estate.hosts[host_at],
      cluster: if rng.below(4) == 0 { none } else { pick(edit rng, estate.clusters.size) },
    })
    :host_off =>
      :host(host_at, Host { ..estate.hosts[host_at], off: not estate.hosts[host_at].off })
    :link_kind => :link(link_at, Link {
      ..link,
      kind: if link.kind is :recovery { :migration } else { :recovery },
    })
    :link_from =>
      :link(link_at, Link { ..link, from: if place == link.to { link.from } else { place } })
    :link_to =>
      :link(link_at, Link { ..link, to: if place == link.from { link.to } else { place } })
    :link_direction => :link(link_at, Link { ..link, from: link.to, to: link.from })
    :link_two_way => :link(link_at, Link { ..link, two_way: not link.two_way })
    :workload_host => :workload(workload_at, Workload { ..workload, host: host_at })
    :workload_site => :workload(workload_at, Workload { ..workload, recovery_site: place })
  }
}

// Changes a host's cores or moves a workload, and gives it no cluster or recovery site.
pub fn random_edit_without_a_place(edit rng: random.Rng, estate: Estate) -> Edit {
  host = pick(edit rng, estate.hosts.size)
  if rng.below(2) == 0 {
    return :host(host, Host { ..estate.hosts[host], cores: 1 + rng.below(8), cluster: none })
  }

  at = pick(edit rng, estate.workloads.size)
  :workload(at, Workload { ..estate.workloads[at], host, recovery_site: none })
}

// Two edits that are each allowed, but together would lose a recovery site.
pub data Clash { estate: Estate, edits: List<Edit> }

pub fn random_clash(edit rng: random.Rng, kinds: [EditKind]) -> Clash {
  loop {
    estate = random_estate_with_a_site(edit rng)
    for _ in 0..20 {
      edits = [random_edit(edit rng, estate, kinds[0]), random_edit(edit rng, estate, kinds[1])]
      if edits.all(change => is_allowed(with_edit(estate, change)))
          and not has_recovery_sites(with_edit(with_edit(estate, edits[0]), edits[1])) {
        return Clash { estate, edits }
      }
    }
  }
}
