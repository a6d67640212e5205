import ./colony { Pair }
import ./helpers { all_home, at, dynasty }

test "a descendant by two routes is listed once" {
  found = descendants(dynasty(), 1).map(one => (Int(one.band), Int(one.parent)))
  expect found == [(5, 1), (6, 1), (8, 5), (9, 6)]
  expect descendants(dynasty(), 9).is_empty()

  // Band 10's parents are both grandchildren of band 1.
  var later = dynasty()
  helpers.fledge(edit later, [(colony.Sex.male, Pair { female: 8, male: 9 })])
  expect descendants(later, 1).filter(one => one.band == 10) == [Descendant { band: 10, parent: 8 }]
}

test "a chick counts for both of its parents" {
  chicks = chicks_by_parent(dynasty())
  expect chicks.get(1) == [5, 6] and chicks.get(2) == [5, 6] and chicks.get(7) == [8]
}

test "only a nesting bird has a mate" {
  var birds = all_home()
  _ = birds.settle(at("E5"), Pair { female: 3, male: 2 })
  expect birds.birds.map(bird => mate_of(birds, bird) else 99) == [99, 3, 2, 99]
}

test "a bird that never came home is told apart from one that was lost later" {
  var birds = helpers.founders(1978)
  _ = birds.come_home(1)
  for band in [1, 2] { birds.lose(band) }
  expect whereabouts(birds.birds[0]) == "Lost" and whereabouts(birds.birds[1]) == "Never returned"
}
