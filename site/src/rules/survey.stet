// What the warden can tell about a square in spring, before the birds have made up their minds.
import ./funding
import ./game { Game }
import ./habitat { Habitat, Rating, appeal_to_settle, appeal_to_stay }
import ./island { Spot, spots }
import ./names { name_of }
import ./season
import ./storm { Wind }

pub table Lens | label: Str {
  plain        | "Plain"
  company      | "Company"
  safety       | "Safety"
  disturbance  | "Disturbance"
  appeal       | "Appeal"
}

pub data Reading { spot: Spot, value: Int, is_good: Bool }

pub fn can_be_dug(spot: Spot) -> Bool { spot.terrain() is :turf | :boulders }

// The island as it will be once this summer's storm has passed, if there is one.
pub fn standing(game: Game) -> Habitat {
  claim if game.wind() is none { result == game.habitat() }
  claim result.walls == game.habitat().walls
    and result.walkways == game.habitat().walkways
    and result.boats == game.boats
  claim every spot: Spot {
    is_spared = not game.threat_this_summer().victims.has(spot)
    result.burrows.has(spot) == (is_spared and game.grounds.holds(spot, :burrow))
      and result.decoys.has(spot) == (is_spared and game.grounds.holds(spot, :decoy))
      and result.scarecrows.has(spot) == (is_spared and game.grounds.holds(spot, :scarecrow))
      and result.nests.has(spot) == (is_spared and game.colony.nests.has(spot))
  }

  wind = game.wind() else return game.habitat()
  land = game.habitat()
  prove every spot: Spot {
    if land.burrows.has(spot) or land.decoys.has(spot) or land.scarecrows.has(spot) {
      wind.exposes(spot, land.walls) == game.threat_this_summer().victims.has(spot)
    }
  }

  wind.leaves(land)
}

// The island as a new pair will find it, once the unhappy pairs have left.
fn prospect(game: Game) -> Habitat {
  claim result == Habitat { ..standing(game), nests: result.nests }
  claim every spot: Spot {
    result.nests.has(spot) == (standing(game).nests.has(spot) and standing(game).rate(spot).holds())
  }

  land = standing(game)
  Habitat { ..land, nests: land.nests.filter(spot => land.rate(spot).holds()) }
}

// A square as its own pair will judge it, or as a new pair will if it has none.
pub fn rate(game: Game, spot: Spot) -> Rating { rate_in(standing(game), prospect(game), spot) }

fn rate_in(land: Habitat, coming: Habitat, spot: Spot) -> Rating {
  if land.nests.has(spot) { land.rate(spot) } else { coming.rate(spot) }
}

// One figure for each square that could hold a burrow.
pub fn readings(game: Game, lens: Lens) -> List<Reading> {
  (land, coming, doomed) = (standing(game), prospect(game), game.threat_this_summer().exposed)
  spots.filter(can_be_dug)
    .filter_map(spot => reading(spot, rate_in(land, coming, spot), lens, doomed.has(spot)))
}

fn reading(spot: Spot, rating: Rating, lens: Lens, is_doomed: Bool) -> Reading? {
  match lens {
    :plain => none
    :company => Reading { spot, value: rating.company, is_good: rating.company > 0 }
    :safety => Reading { spot, value: rating.safety, is_good: rating.safety >= 5 }
    :disturbance => Reading { spot, value: rating.disturbance, is_good: rating.disturbance == 0 }
    :appeal => Reading { spot, value: rating.appeal(), is_good: rating.invites() and not is_doomed }
  }
}

// The empty burrows that a pair would take.
pub fn vacancies(game: Game) -> List<Spot> {
  claim every spot: Spot {
    result.has(spot)
      == (standing(game).burrows.has(spot)
        and not game.colony.nests.has(spot)
        and not game.fostered.has(spot)
        and prospect(game).rate(spot).invites())
  }

  (land, coming) = (standing(game), prospect(game))
  land.burrows.filter(spot => land.is_free(spot, game.fostered) and coming.rate(spot).invites())
}

// The burrows whose pairs will leave, unless something changes.
pub fn unhappy_homes(game: Game) -> List<Spot> {
  claim every spot: Spot {
    result.has(spot) == (standing(game).nests.has(spot) and not standing(game).rate(spot).holds())
  }

  land = standing(game)
  land.nests.filter(spot => not land.rate(spot).holds())
}

// Pairs that leave or are driven out choose before any new pair, so their burrows can be foreseen.
pub fn expected_visitors(game: Game) -> Int {
  var land = prospect(game)
  while land.nests.size < game.colony.nests.size {
    refuge = land.choose_burrow(game.fostered) else break
    land.nests.push(refuge)
  }

  funding.visitors(land, game.outlook())
}

pub fn title(game: Game, spot: Spot) -> Text {
  if game.colony.nests.get(spot) is some(pair) {
    return "{name_of(pair.female)} and {name_of(pair.male)}"
  }

  if game.fostered.has(spot) { return "A relocated chick" }
  fixture = game.grounds.fixtures.get(spot) else return spot.terrain().label
  fixture.kind.label
}

pub fn verdict(game: Game, spot: Spot) -> Text {
  if game.grounds.fixtures.has(spot) and not game.grounds.holds(spot, :burrow) { return "" }
  if game.threat_this_summer().exposed.has(spot) {
    if game.fostered.has(spot) { return "Its chance of fledging is 0%." }
    if game.colony.nests.has(spot) { return "They'll be driven out, and lay no egg." }
    return "No pair can nest here this summer."
  }

  rating = rate(game, spot)
  is_fostered = game.fostered.has(spot)
  chance = season.risks(rating, game.outlook(), is_hand_fed: is_fostered).chance_to_fledge()
  if is_fostered { return "Its chance of fledging is {chance}%." }
  if game.colony.nests.has(spot) {
    if rating.holds() { return "Their egg's chance of fledging is {chance}%." }
    return if rating.company == 0 {
      "They'll leave, with no company."
    } else {
      "They'll leave, with appeal under {appeal_to_stay}."
    }
  }

  if rating.invites() { return "A pair would nest here." }
  if rating.company == 0 {
    "No pair will nest out of sight of others."
  } else {
    "A new pair wants an appeal of {appeal_to_settle}."
  }
}

// How a square will fare in the announced storm.
pub fn exposure(game: Game, spot: Spot) -> Text? {
  coming = try game.warning()
  name = "the {coming.year} storm"
  if not coming.wind.crosses(spot) { return "Out of the path of {name}." }
  threat = game.announced_threat()
  if not threat.exposed.has(spot) {
    return "Sheltered from {name} by {if spot.terrain() == :boulders { "boulders" } else { "a wall" }}."
  }

  if threat.victims.has(spot) { return "Exposed to {name}, which would wreck it." }
  if game.grounds.fixtures.has(spot) {
    "Exposed to {name}, but it will stand."
  } else {
    "Exposed to {name}."
  }
}

// The land that a wall on this square would shelter from the announced storm, or else from any.
pub fn lee(game: Game, wall: Spot) -> List<Spot> {
  announced = game.warning()?.wind
  winds = Wind.all.filter(wind => announced is none or announced == wind)
  spots.filter(spot => spot.terrain() != :sea and winds.any(wind => wind.is_behind(spot, wall)))
}
