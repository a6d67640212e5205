import ./grounds { Grounds }
import ./helpers { at }

test "the grant steps down after four years, and again after eight" {
  expect [1973, 1976, 1977, 1980, 1981, 2100].map(year => Int(grant(year)))
    == [500, 500, 300, 300, 100, 100]
}

test "visitors come for what they can see from the boardwalk" {
  land = Habitat {
    ..Habitat(Grounds(), Map(), :cautious),
    walkways: [at("B8"), at("C8")],
    decoys: [at("F6"), at("G6")],
    nests: [at("D7"), at("F8"), at("H8")],
  }

  // That's 4 for the island, 2 for the stroll, 1 for a decoy, and 9 and 3 for the pairs in view.
  expect visitors(land, :fair) == 19 * 2
  expect visitors(land, :press) == 76 and visitors(land, :fog) == 19
  expect visitors(Habitat { ..land, boats: :busy }, :fair) == 76
  expect visitors(Habitat { ..land, boats: :closed }, :press) == 0
}
