import random
import ./model

test "the suggestions are the best that trying every change finds" {
  for seed in 0..2_000 {
    var rng = random.new(u64(seed))
    estate = model.random_estate(edit rng)
    expected = model.every_suggestion(estate, model.cents)
    for limit in [1, 100] {
      expect advise(estate, limit).suggestions == expected.first_items(limit)
    }
  }
}

// Small estates have no long chains, and fit in one word of a set of hosts. The plain bill is too
// slow for these, so the proved one prices each change.
test "no better suggestion is missed among up to 180 hosts" {
  set_time_limit(2m)
  var found = 0
  for seed in 0..60 {
    var rng = random.new(u64(seed))
    estate = model.random_estate(edit rng, scale: 20)
    expected = model.every_suggestion(estate, proved_cents)
    expect advise(estate, expected.size + 1).suggestions == expected
    found += expected.size
  }

  expect found > 200
}

fn proved_cents(estate: Estate) -> Int { bill.bill_for(estate).total.units }
