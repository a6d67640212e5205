import ./helpers { at }

test "a chick needs an empty burrow, and goes back before its burrow does" {
  var game = Game(1)
  expect game.play(:relocate_chick, at("F6")) fails Refusal.no_burrow
  game.play(:build(:burrow), at("F6"))
  game.play(:relocate_chick, at("F6"))
  expect game.play(:relocate_chick, at("F6")) fails Refusal.occupied
  expect game.fund == 1390

  game.play(:take_away, at("F6"))
  expect game.fund == 1450 and game.grounds.holds(at("F6"), :burrow)
  game.play(:take_away, at("F6"))
  expect game == Game(1)
}

test "the permit allows ten chicks, and the fund can be spent to its last dollar" {
  var game = Game(1)
  row = island.spots.filter(spot => spot.row == 5 and spot.terrain() == :turf)
  for spot in row[..11] { game.play(:build(:burrow), spot) }
  for spot in row[..10] { game.play(:relocate_chick, spot) }
  expect game.play(:relocate_chick, row[10]) fails Refusal.no_permit

  for name in ["D4", "E4"] { game.play(:build(:scarecrow), at(name)) }
  game.play(:build(:burrow), at("F4"))
  expect game.fund == 0
  expect game.play(:build(:decoy), at("G4")) fails Refusal.too_dear
}
