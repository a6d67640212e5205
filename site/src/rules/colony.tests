import ./helpers { all_home, at, founders }

test "a bird can come home in its fifth year, and only once" {
  var colony = founders(1977)
  expect not colony.come_home(1)
  colony.end_year(Map())
  expect colony.come_home(1)
  expect not colony.come_home(1)
  expect colony.birds[0].returned == 1978
}

test "a burrow takes one pair, and a bird takes one burrow" {
  var colony = all_home()
  expect not colony.settle(at("E5"), Pair { female: 1, male: 3 })
  expect colony.settle(at("E5"), Pair { female: 1, male: 2 })
  expect not colony.settle(at("E5"), Pair { female: 3, male: 4 })
  expect not colony.settle(at("F5"), Pair { female: 1, male: 4 })
  expect colony.settle(at("F5"), Pair { female: 3, male: 4 })
}

test "a lost bird frees its burrow and its mate, but not its band" {
  var colony = all_home()
  _ = colony.settle(at("E5"), Pair { female: 3, male: 4 })
  colony.lose(4)
  expect colony.nests.is_empty() and colony.birds[2].status == :loafing

  colony.end_year(Map.of([at("E5")], spot => (spot, Chick { sex: :male, parents: none })))
  expect colony.birds.map(bird => bird.band) == [1, 2, 3, 4, 5]
  expect colony.birds[3].status == :gone(1978)
}

test "a bird that's gone can't come home, settle or be lost again" {
  var colony = founders(1978)
  _ = colony.come_home(2)
  _ = colony.come_home(3)
  for band in [1, 3] { colony.lose(band) }
  colony.end_year(Map())

  expect not colony.come_home(1) and not colony.come_home(3)
  expect not colony.settle(at("E5"), Pair { female: 3, male: 2 })
  colony.lose(3)
  expect colony.birds[2].status == :gone(1978) and colony.birds[2].returned == 1978
}

test "a saved register that breaks a rule isn't read" {
  saved = json.encode(all_home())
  expect json.try_decode<Colony>(saved) == all_home()
  expect json.try_decode<Colony>(saved.replace(`"band":2`, `"band":1`)) is none
  expect json.try_decode<Colony>(saved.replace(`"returned":1978`, `"returned":1977`)) is none
  expect json.try_decode<Colony>(saved.replace(`"loafing"`, `"at_sea"`)) is none
}

test "birds at sea are counted under the year they're due, and late ones under this year" {
  expect [1977, 1978, 1979].map(year => founders(1977).due_in(year)) == [0, 4, 0]
  var late = founders(1979)
  _ = late.come_home(1)
  expect [1978, 1979, 1980].map(year => late.due_in(year)) == [0, 3, 0]
}
