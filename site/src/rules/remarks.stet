// The inspector's sentences about a square. The forecasts behind them are in survey.stet.
import ./game { Game }
import ./habitat { appeal_to_settle, appeal_to_stay }
import ./island { Spot }
import ./names { name_of }
import ./season
import ./survey

pub fn title(game: Game, spot: Spot) -> Text {
  if game.colony.nests.get(spot) is some(pair) {
    return "{name_of(pair.female)} and {name_of(pair.male)}"
  }

  if game.fostered.has(spot) { return "A relocated chick" }
  fixture = game.grounds.fixtures.get(spot) else return spot.terrain().label
  fixture.kind.label
}

// What will become of a burrow on this square, or of those in it, this summer.
pub fn verdict(game: Game, spot: Spot) -> Text {
  if game.grounds.fixtures.has(spot) and not game.grounds.holds(spot, :burrow) { return "" }
  if game.threat_this_summer().exposes(spot) {
    if game.fostered.has(spot) { return "Its chance of fledging is 0%." }
    if game.colony.nests.has(spot) { return "They'll be driven out, and lay no egg." }
    return "No pair can nest here this summer."
  }

  rating = survey.rate(game, spot)
  is_fostered = game.fostered.has(spot)
  chance = season.risks(rating, game.outlook(), is_hand_fed: is_fostered).chance_to_fledge()
  if is_fostered { return "Its chance of fledging is {chance}%." }
  if game.colony.nests.has(spot) {
    if rating.holds() { return "Their egg's chance of fledging is {chance}%." }
    return if rating.company == 0 {
      "They'll leave, with no company."
    } else {
      "They'll leave, with appeal under {appeal_to_stay}."
    }
  }

  if rating.invites() { return "A pair would nest here." }
  if rating.company == 0 {
    "No pair will nest out of sight of others."
  } else {
    "A new pair wants an appeal of {appeal_to_settle}."
  }
}

// How a square will fare in the announced storm.
pub fn exposure(game: Game, spot: Spot) -> Text? {
  coming = try game.warning()
  name = "the {coming.year} storm"
  if not coming.wind.crosses(spot) { return "Out of the path of {name}." }
  threat = game.announced_threat()
  if not threat.exposes(spot) {
    return "Sheltered from {name} by {if spot.terrain() == :boulders { "boulders" } else { "a wall" }}."
  }

  if threat.victims.has(spot) { return "Exposed to {name}, which would wreck it." }
  if game.grounds.fixtures.has(spot) {
    "Exposed to {name}, but it will stand."
  } else {
    "Exposed to {name}."
  }
}
