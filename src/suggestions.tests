import random
import ./model

// Tries every change, and keeps those that are safe and save something.
fn every_suggestion(estate: Estate) -> List<Suggestion> {
  var found = List<Suggestion>()
  for link in 0..estate.links.size {
    after = model.without_link(estate, link)
    cents = model.cents(estate) - model.cents(after)
    if cents > 0 and model.has_recovery_sites(after) {
      found.push(Suggestion { change: :cut(link), saving: Money.units(cents) })
    }
  }

  for (workload, to, cents) in model.best_moves(estate) {
    found.push(Suggestion { change: :move(workload, to), saving: Money.units(cents) })
  }

  found.sorted_by(suggestion => -suggestion.saving.units)
}

test "the suggestions are the best that trying every change finds" {
  for seed in 0..2_000 {
    var rng = random.new(u64(seed))
    estate = model.random_estate(edit rng)
    expected = every_suggestion(estate)
    for limit in [1, 100] {
      expect advise(estate, limit).suggestions == expected.first_items(limit)
    }
  }
}
