import random
import ./model

test "a link can be cut just when every workload still has its site" {
  var refused = 0
  for seed in 0..2_000 {
    var rng = random.new(u64(seed))
    estate = model.random_estate(edit rng)
    for link in 0..estate.links.size {
      is_safe = model.has_recovery_sites(model.without_link(estate, link))
      expect can_cut(estate, link) == is_safe
      if not is_safe { refused += 1 }
    }
  }

  expect refused > 500
}
