import random
import ./estate { Link }
import ./model

test "each link's saving is what the plain version finds by cutting it" {
  for seed in 0..2_000 {
    var rng = random.new(u64(seed))
    estate = model.random_estate(edit rng)
    for link, saving in savings(estate) {
      expect saving.units == model.cents(estate) - model.cents(model.without_link(estate, link))
    }
  }
}

// Such a link only matters if it would be the one way back into a cluster, which is seldom drawn.
test "a two-way link to hosts that are off changes no link's saving" {
  var tried_count = 0
  for seed in 0..2_000 {
    var rng = random.new(u64(seed))
    estate = model.random_estate(edit rng)
    at = estate.hosts.find_where(host => host.off) else continue
    expected = savings(estate) + [Money.units(0)]
    var ends: List<Place> = [:host(at)]
    if estate.hosts[at].cluster is some(own)
        and estate.hosts.all(host => host.off or host.cluster != own) {
      ends.push(:cluster(own))
    }

    for to in ends {
      for from in 0..estate.clusters.size {
        link = Link { name: "new", kind: :migration, from: :cluster(from), to, two_way: true }
        expect savings(model.with_link(estate, link)) == expected
        tried_count += 1
      }
    }
  }

  expect tried_count > 1_000
}
