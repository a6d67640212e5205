import ./helpers { at }

test "each thing needs its own kind of ground, and a square to itself" {
  var grounds = Grounds()
  expect grounds.add(:decoy, at("A1"), 1973) fails Refusal.wrong_ground
  expect grounds.add(:decoy, at("G1"), 1973) fails Refusal.wrong_ground
  expect grounds.add(:burrow, at("A5"), 1973) fails Refusal.too_hard
  grounds.add(:decoy, at("A5"), 1973)
  grounds.add(:burrow, at("G7"), 1973)
  expect grounds.add(:decoy, at("G7"), 1973) fails Refusal.taken
  expect grounds.all(:decoy) == [at("A5")] and grounds.count(:burrow) == 1
}

test "a boardwalk grows from the jetty, and is taken up from its far end" {
  var grounds = Grounds()
  expect grounds.add(:boardwalk, at("C7"), 1973) fails Refusal.adrift
  for name in ["C8", "C7", "D7"] { grounds.add(:boardwalk, at(name), 1973) }
  expect grounds.route_to(at("D7")).map(spot => spot.name()) == ["B8", "C8", "C7", "D7"]

  expect grounds.remove(at("C7")) fails Refusal.strands_walkers
  grounds.remove(at("D7"))
  grounds.remove(at("C7"))
  expect grounds.remove(at("C7")) fails Refusal.nothing_there
}
