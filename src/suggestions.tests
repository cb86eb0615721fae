import random
import ./model

test "the suggestions are the best that trying every change finds" {
  for seed in 0..2_000 {
    var rng = random.new(u64(seed))
    estate = model.random_estate(edit rng)
    expected = model.every_suggestion(estate)
    for limit in [1, 100] {
      expect advise(estate, limit).suggestions == expected.first_items(limit)
    }
  }
}
