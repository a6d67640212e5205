import ./helpers { at, next_report, squares }
import ./stage { Stage }

test "a pair that's driven out takes a burrow ahead of a new pair, and lays only the next year" {
  var state =
    Stage { wind: :west, pairs: "H6 J6", decoys: "I5 I7", burrows: "I6", singles: 2 }.game()
  report = next_report(edit state)
  expect state.colony.nests.get(at("I6")) == Pair { female: 1, male: 2 }
  expect report.homeless == 1 and report.census.pairs == 2 and report.broods.keys() == [at("J6")]
  expect next_report(edit state).eggs() == 2
}

test "pairs that are driven out choose in reading order, ahead of one that left" {
  // N6 has no company, so its pair leaves. J4 and J5 are the only burrows to go to.
  var state = Stage { wind: :west, pairs: "N6 E7 H5 F6", decoys: "J3 K4", burrows: "J4 J5" }.game()
  report = next_report(edit state)
  expect report.abandoned == [at("N6")] and report.homeless == 2
  expect report.settled.map(spot => state.colony.nests[spot])
    == [Pair { female: 5, male: 6 }, Pair { female: 7, male: 8 }]
  expect state.colony.birds.all(bird => bird.is_ashore())
}

test "a wrecked decoy draws nobody home, and a wrecked burrow's chick gets no band" {
  var state = Stage { wind: :west, due: 6 }.game()
  state.play(:build(:decoy), at("F6"))
  state.play(:build(:burrow), at("E6"))
  state.play(:relocate_chick, at("E6"))
  report = next_report(edit state)
  expect state.grounds.fixtures.is_empty() and report.storm?.chicks_lost == [at("E6")]
  expect report.returned.is_empty() and state.colony.birds.size == 6
  expect state.fund == 1000 - 40 - 50 - 80 + report.grant
}

test "a pair that's driven out draws nobody home, but one that's spared does" {
  (wind, is_spared) = each((Wind.west, false), (Wind.east, true))
  var state = Stage { wind, pairs: "F6", due: 30 }.game()
  expect next_report(edit state).returned.is_empty() == not is_spared
}

test "a boardwalk and a wall stand in the storm's path" {
  var state = Stage { wind: :west, boardwalk: "C8 D8", walls: "E4" }.game()
  expect next_report(edit state).storm?.wrecked.size == 0 and state.grounds.fixtures.size == 3
}
