import random
import ./model

test "a search finds the hosts that the plain version does" {
  for seed in 0..2_000 {
    var rng = random.new(u64(seed))
    estate = model.random_estate(edit rng)
    network = Network(estate)
    for product in 0..estate.contracts.size {
      (causes, expected) = (network.search(product), model.reached(estate, product))
      for host in 0..estate.hosts.size { expect (causes[host] is not none) == expected.has(host) }
    }
  }
}
