import random
import ./model

test "each workload's best move is what the plain version finds by trying every host" {
  var found = 0
  for seed in 0..2_000 {
    var rng = random.new(u64(seed))
    estate = model.random_estate(edit rng)
    moves = best_moves(estate)
    expect moves.map(move => (move.workload, move.to, move.saving.units))
      == model.best_moves(estate, model.cents)
    found += moves.size
  }

  expect found > 500
}
