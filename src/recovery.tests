import random
import ./estate { Host }
import ./model

test "a link can be cut just when every workload still has its site" {
  var refused = 0
  for seed in 0..2_000 {
    var rng = random.new(u64(seed))
    estate = model.random_estate(edit rng)
    for link in 0..estate.links.size {
      is_safe = model.has_recovery_sites(model.without_link(estate, link))
      expect can_cut(estate, link) == is_safe
      if not is_safe { refused += 1 }
    }
  }

  expect refused > 500
}

fn workload_on(host: Size, site: Place) -> Workload {
  Workload { name: "w", host, products: [], recovery_site: site }
}

test "a host is safe for a site just when the plain version can recover from it" {
  var safe_count = 0
  for seed in 0..2_000 {
    var rng = random.new(u64(seed))
    estate = model.random_estate(edit rng)
    failovers = Failovers(estate.links)
    hosts: List<Size> = List.filled_by(estate.hosts.size, host => host)
    sites = hosts.map(host => Place.host(host))
      + List.filled_by(estate.clusters.size, cluster => Place.cluster(cluster))
    for site in sites {
      safe = hosts.filter(host => model.can_recover(estate, host, site))
      expect hosts.filter(host => is_protected(estate, workload_on(host, site), failovers)) == safe
      expect safe_hosts(estate, workload_on(0, site), hosts) == safe
      safe_count += safe.size
    }
  }

  expect safe_count > 5_000
}

test "the first workload without its site is the plain version's" {
  var lost_count = 0
  for seed in 0..2_000 {
    var rng = random.new(u64(seed))
    estate = model.random_estate_with_a_site(edit rng)
    for kind in model.EditKind.all {
      edited = model.with_edit(estate, model.random_edit(edit rng, estate, kind))
      first = edited.workloads.find_where(workload => {
        workload.recovery_site is some(site) and not model.can_recover(edited, workload.host, site)
      })

      expect first_unprotected(edited) == first
      if first is not none { lost_count += 1 }
    }
  }

  expect 3_000 < lost_count < 13_000
}

test "neither an empty cluster nor a link to each of a cluster's hosts gives a workload its site" {
  ends: List<Place> = [:host(1), :host(2), :cluster(1)]
  estate = Estate {
    clusters: ["dr", "empty"],
    hosts: [
      Host { name: "prod", cores: 1, cluster: none },
      Host { name: "dr-1", cores: 1, cluster: 0 },
      Host { name: "dr-2", cores: 1, cluster: 0 },
    ],
    links: ends.map(to => Link { name: "l", kind: :recovery, from: :host(0), to, two_way: false }),
    contracts: [],
    workloads: [],
  }

  failovers = Failovers(estate.links)
  expect is_protected(estate, workload_on(0, :host(1)), failovers)
  expect not is_protected(estate, workload_on(0, :cluster(each(0, 1))), failovers)
}
