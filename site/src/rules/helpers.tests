import ./colony { Chick, Colony, Pair, Sex, Year }
import ./game { Game }
import ./island { Spot, spots }
import ./summer { Summer }

// Finds a square by its name, such as "C4".
pub fn at(name: Str) -> Spot {
  spots.first_where(spot => spot.name() == name) else panic("there's no such square")
}

pub fn squares(names: Str) -> List<Spot> { names.words().list().map(name => at(name)) }

// Runs a summer, and returns its report.
pub fn next_report(edit state: Game) -> Summer {
  state.run_summer()
  state.summers[state.summers.size - 1]
}

// Bands 1 and 3 are females, and 2 and 4 are males. They all fledged in 1973.
pub fn founders(until: Year) -> Colony {
  var colony = Colony(), chicks = Map<Spot, Chick>()
  for i, name in ["E5", "F5", "G5", "H5"] {
    chicks[at(name)] = Chick { sex: if i % 2 == 0 { :female } else { :male }, parents: none }
  }

  colony.end_year(chicks)
  while colony.year < until { colony.end_year(Map()) }
  colony
}

pub fn all_home() -> Colony {
  var colony = founders(1978)
  for band in 1..=4 { _ = colony.come_home(band) }
  colony
}

pub fn fledge(edit colony: Colony, chicks: [(Sex, Pair)]) {
  var by_burrow = Map<Spot, Chick>()
  for i, (sex, parents) in chicks { by_burrow[spots[i]] = Chick { sex, parents } }
  colony.end_year(by_burrow)
}

// 1 and 2 have 5 and 6, and 3 and 4 have 7. Then 5 and 7 have 8, and 3 and 6 have 9.
pub fn dynasty() -> Colony {
  var colony = all_home()
  fledge(edit colony, [(Sex.female, Pair { female: 1, male: 2 })])
  fledge(edit colony, [
    (Sex.male, Pair { female: 1, male: 2 }),
    (Sex.male, Pair { female: 3, male: 4 }),
  ])
  fledge(edit colony, [
    (Sex.female, Pair { female: 5, male: 7 }),
    (Sex.male, Pair { female: 3, male: 6 }),
  ])
  colony
}
