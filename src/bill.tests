import random
import ./model

test "a bill is the plain version's, to the cent" {
  for seed in 0..2_000 {
    var rng = random.new(u64(seed))
    estate = model.random_estate(edit rng)
    expect bill_for(estate).total.units == model.cents(estate)
  }
}
