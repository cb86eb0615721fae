import random
import ./model

test "each link's saving is what the plain version finds by cutting it" {
  for seed in 0..2_000 {
    var rng = random.new(u64(seed))
    estate = model.random_estate(edit rng)
    for link, saving in savings(estate) {
      expect saving.units == model.cents(estate) - model.cents(model.without_link(estate, link))
    }
  }
}
