// What the warden can tell about a square in spring, before the birds have made up their minds.
import ./game { Game }
import ./habitat { Habitat, Rating, appeal_to_settle, appeal_to_stay }
import ./island { Spot, spots }
import ./names { name_of }
import ./season

pub table Lens | label: Str {
  plain        | "Plain"
  company      | "Company"
  safety       | "Safety"
  disturbance  | "Disturbance"
  appeal       | "Appeal"
}

pub data Reading { spot: Spot, value: Int, is_good: Bool }

pub fn can_be_dug(spot: Spot) -> Bool { spot.terrain() is :turf | :boulders }

// The island as a new pair will find it, once the unhappy pairs have left.
fn prospect(game: Game) -> Habitat {
  claim result == Habitat { ..game.habitat(), nests: result.nests }
  claim every spot: Spot {
    result.nests.has(spot) == (game.colony.nests.has(spot) and game.habitat().rate(spot).holds())
  }

  land = game.habitat()
  Habitat { ..land, nests: land.nests.filter(spot => land.rate(spot).holds()) }
}

// A square as its own pair will judge it, or as a new pair will if it has none.
pub fn rate(game: Game, spot: Spot) -> Rating { rate_in(game.habitat(), prospect(game), spot) }

fn rate_in(land: Habitat, coming: Habitat, spot: Spot) -> Rating {
  if land.nests.has(spot) { land.rate(spot) } else { coming.rate(spot) }
}

// One figure for each square that could hold a burrow.
pub fn readings(game: Game, lens: Lens) -> List<Reading> {
  (land, coming) = (game.habitat(), prospect(game))
  spots.filter(can_be_dug).filter_map(spot => reading(spot, rate_in(land, coming, spot), lens))
}

fn reading(spot: Spot, rating: Rating, lens: Lens) -> Reading? {
  match lens {
    :plain => none
    :company => Reading { spot, value: rating.company, is_good: rating.company > 0 }
    :safety => Reading { spot, value: rating.safety, is_good: rating.safety >= 5 }
    :disturbance => Reading { spot, value: rating.disturbance, is_good: rating.disturbance == 0 }
    :appeal => Reading { spot, value: rating.appeal(), is_good: rating.invites() }
  }
}

// The empty burrows that a pair would take.
pub fn vacancies(game: Game) -> List<Spot> {
  claim every spot: Spot {
    result.has(spot)
      == (game.grounds.holds(spot, :burrow)
        and not game.colony.nests.has(spot)
        and not game.fostered.has(spot)
        and prospect(game).rate(spot).invites())
  }

  (land, coming) = (game.habitat(), prospect(game))
  land.burrows.filter(spot => land.is_free(spot, game.fostered) and coming.rate(spot).invites())
}

// The burrows whose pairs will leave, unless something changes.
pub fn unhappy_homes(game: Game) -> List<Spot> {
  claim every spot: Spot {
    result.has(spot) == (game.colony.nests.has(spot) and not game.habitat().rate(spot).holds())
  }

  land = game.habitat()
  land.nests.filter(spot => not land.rate(spot).holds())
}

pub fn title(game: Game, spot: Spot) -> Text {
  if game.colony.nests.get(spot) is some(pair) {
    return "{name_of(pair.female)} and {name_of(pair.male)}"
  }

  if game.fostered.has(spot) { return "A relocated chick" }
  fixture = game.grounds.fixtures.get(spot) else return spot.terrain().label
  fixture.kind.label
}

pub fn verdict(game: Game, spot: Spot) -> Text {
  rating = rate(game, spot)
  is_fostered = game.fostered.has(spot)
  chance = season.risks(rating, game.outlook(), is_hand_fed: is_fostered).chance_to_fledge()
  if is_fostered { return "Its chance of fledging is {chance}%." }
  if game.colony.nests.has(spot) {
    if rating.holds() { return "Their egg's chance of fledging is {chance}%." }
    return if rating.company == 0 {
      "They'll leave, with no company."
    } else {
      "They'll leave, with appeal under {appeal_to_stay}."
    }
  }

  if game.grounds.fixtures.has(spot) and not game.grounds.holds(spot, :burrow) { return "" }
  if rating.invites() { return "A pair would nest here." }
  if rating.company == 0 {
    "No pair will nest out of sight of others."
  } else {
    "A new pair wants an appeal of {appeal_to_settle}."
  }
}
