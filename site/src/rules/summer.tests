import ./game

fn summers_of(censuses: [(Size, Size, Size)]) -> List<Summer> {
  var state = game.Game(1)
  state.run_summer()
  censuses.map(((pairs, natives, decoys)) => Summer {
    ..state.summers[0],
    census: Census { pairs, natives, decoys },
  })
}

test "one decoy, or one bird too few, starts the count again" {
  good = (25, 15, 0)
  miss = each((25, 15, 1), (24, 15, 0), (25, 14, 0))
  expect streak(summers_of([good, good, miss, good])) == 1
  expect winning_summer(summers_of([good, good, miss, good, good])) is none
  expect winning_summer(summers_of([miss, good, good, good, miss])) == 3
  expect streak([]) == 0
}
