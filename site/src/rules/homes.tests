import ./helpers { all_home, at }

const first_pair = Pair { female: 1, male: 2 }

fn burrow_with_decoy() -> Grounds {
  var built = Grounds()
  built.add(:burrow, at("D7"), 1973)
  built.add(:decoy, at("E7"), 1973)
  built.add(:decoy, at("E6"), 1973)
  built
}

test "a pair leaves when its company goes, or when the boats get too loud" {
  var built = burrow_with_decoy(), birds = all_home()
  expect house(edit birds, first_pair, built, :closed, Set()) == at("D7")
  expect abandon_burrows(edit birds, built, :cautious).is_empty()

  var lonely = copy birds
  expect abandon_burrows(edit lonely, Grounds(), :closed).keys() == [at("D7")]
  expect lonely.nests.is_empty()

  built.add(:boardwalk, at("C8"), 1978)
  expect abandon_burrows(edit birds, built, :busy).values() == [first_pair]
}

test "a couple isn't split up, and close kin don't pair" {
  expect court(all_home(), []) == [first_pair, Pair { female: 3, male: 4 }]
  expect court(all_home(), [Pair { female: 1, male: 4 }]) == [Pair { female: 3, male: 2 }]

  (mother, stranger) = (all_home().birds[0], all_home().birds[2])
  son = Bird { ..mother, band: 5, sex: :male, parents: first_pair }
  half_sister = Bird { ..mother, band: 6, parents: Pair { female: 3, male: 2 } }
  expect are_close_kin(mother, son) and are_close_kin(son, mother)
  expect are_close_kin(half_sister, son) and not are_close_kin(stranger, son)
}
