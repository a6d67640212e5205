// What the warden can tell about a square in spring, before the birds have made up their minds.
import ./funding
import ./game { Game }
import ./habitat { Habitat, Rating }
import ./island { Spot, spots }
import ./storm { Wind }

pub table Lens | label: Str {
  plain        | "Plain"
  company      | "Company"
  safety       | "Safety"
  disturbance  | "Disturbance"
  appeal       | "Appeal"
}

pub data Reading { spot: Spot, value: Int, is_good: Bool }

pub fn can_be_dug(spot: Spot) -> Bool { spot.terrain() is :turf | :boulders }

// The island as it will be once this summer's storm has passed, if there is one.
pub fn standing(game: Game) -> Habitat {
  claim if game.wind() is none { result == game.habitat() }
  claim result.walls == game.habitat().walls
    and result.walkways == game.habitat().walkways
    and result.boats == game.boats
  claim every spot: Spot {
    is_spared = not game.threat_this_summer().victims.has(spot)
    result.burrows.has(spot) == (is_spared and game.grounds.holds(spot, :burrow))
      and result.decoys.has(spot) == (is_spared and game.grounds.holds(spot, :decoy))
      and result.scarecrows.has(spot) == (is_spared and game.grounds.holds(spot, :scarecrow))
      and result.nests.has(spot) == (is_spared and game.colony.nests.has(spot))
  }

  wind = game.wind() else return game.habitat()
  land = game.habitat()
  prove every spot: Spot {
    if land.burrows.has(spot) or land.decoys.has(spot) or land.scarecrows.has(spot) {
      wind.exposes(spot, land.walls) == game.threat_this_summer().victims.has(spot)
    }
  }

  wind.leaves(land)
}

// The island as a new pair will find it, once the unhappy pairs have left.
fn prospect(game: Game) -> Habitat {
  claim result == Habitat { ..standing(game), nests: result.nests }
  claim every spot: Spot {
    result.nests.has(spot) == (standing(game).nests.has(spot) and standing(game).rate(spot).holds())
  }

  land = standing(game)
  Habitat { ..land, nests: land.nests.filter(spot => land.rate(spot).holds()) }
}

// A square as its own pair will judge it, or as a new pair will if it has none.
pub fn rate(game: Game, spot: Spot) -> Rating { rate_in(standing(game), prospect(game), spot) }

fn rate_in(for_residents: Habitat, for_newcomers: Habitat, spot: Spot) -> Rating {
  if for_residents.nests.has(spot) { for_residents.rate(spot) } else { for_newcomers.rate(spot) }
}

// One figure for each square that could hold a burrow.
pub fn readings(game: Game, lens: Lens) -> List<Reading> {
  (for_residents, for_newcomers) = (standing(game), prospect(game))
  threat = game.threat_this_summer()
  spots.filter(can_be_dug).filter_map(spot => {
    rating = rate_in(for_residents, for_newcomers, spot)
    reading(spot, rating, lens, threat.exposes(spot))
  })
}

fn reading(spot: Spot, rating: Rating, lens: Lens, is_exposed: Bool) -> Reading? {
  match lens {
    :plain => none
    :company => Reading { spot, value: rating.company, is_good: rating.company > 0 }
    :safety => Reading { spot, value: rating.safety, is_good: rating.safety >= 5 }
    :disturbance => Reading { spot, value: rating.disturbance, is_good: rating.disturbance == 0 }
    :appeal => Reading {
      spot,
      value: rating.appeal(),
      is_good: rating.invites() and not is_exposed,
    }
  }
}

// The empty burrows that a pair would take.
pub fn vacancies(game: Game) -> List<Spot> {
  claim every spot: Spot {
    result.has(spot)
      == (standing(game).burrows.has(spot)
        and not game.colony.nests.has(spot)
        and not game.fostered.has(spot)
        and prospect(game).rate(spot).invites())
  }

  (land, for_newcomers) = (standing(game), prospect(game))
  land.burrows.filter(
    spot => land.is_free(spot, game.fostered) and for_newcomers.rate(spot).invites()
  )
}

// The burrows whose pairs will leave, unless something changes.
pub fn unhappy_homes(game: Game) -> List<Spot> {
  claim every spot: Spot {
    result.has(spot) == (standing(game).nests.has(spot) and not standing(game).rate(spot).holds())
  }

  land = standing(game)
  land.nests.filter(spot => not land.rate(spot).holds())
}

// Pairs that leave or are driven out choose before any new pair, so their burrows can be foreseen.
pub fn expected_visitors(game: Game) -> Int {
  var land = prospect(game)
  while land.nests.size < game.colony.nests.size {
    refuge = land.choose_burrow(game.fostered) else break
    land.nests.push(refuge)
  }

  funding.visitors(land, game.outlook())
}

// The land that a wall on this square would shelter from the announced storm, or else from any.
pub fn lee(game: Game, wall: Spot) -> List<Spot> {
  announced = game.warning()?.wind
  winds = Wind.all.filter(wind => announced is none or announced == wind)
  spots.filter(spot => spot.terrain() != :sea and winds.any(wind => wind.is_behind(spot, wall)))
}
