import ./helpers { at }
import ./warden

test "the pairs that are warned about do leave" {
  var state = warden.played(1, 6)
  expect unhappy_homes(state).is_empty()

  // With one neighbor each and no decoys, busy boats on the doorstep are too much.
  for spot in state.grounds.all(:decoy) { state.play(:take_away, spot) }
  for spot in [at("E8"), at("F8")] {
    if state.grounds.holds(spot, :burrow) { state.play(:take_away, spot) }
    state.play(:build(:boardwalk), spot)
  }

  state.set_boats(:busy)
  warned = unhappy_homes(state)
  expect not warned.is_empty()
  expect verdict(state, warned[0]) == "They'll leave, with appeal under 5."

  state.run_summer()
  expect warned.all(spot => not state.colony.nests.has(spot))
}

test "a burrow isn't ticked for the company of a pair that's leaving" {
  var state = warden.played(2, 6)
  for spot in state.grounds.all(:decoy) { state.play(:take_away, spot) }
  expect state.colony.nests.size == 1 and unhappy_homes(state).size == 1
  expect verdict(state, at("H7")) == "No pair will nest out of sight of others."
  expect vacancies(state).is_empty()
}

// These colonies are young, since that's when one pair's leaving matters most to its neighbors.
test "the ticks and the warnings come true, unless the winter takes a nesting bird" (
  seed: u8,
  kept_decoys: [Bool; 8],
  boats: habitat.Boats,
  boardwalk: u8,
) {
  set_time_limit(120s)
  var state = warden.played(seed, 6 + seed % 2)
  for i, spot in state.grounds.all(:decoy) {
    if not kept_decoys[i] { state.play(:take_away, spot) }
  }

  for name in ["D7", "E7", "E8", "E9"][..boardwalk % 5] {
    state.play(:build(:boardwalk), at(name)) catch _ {}
  }

  state.set_boats(boats)
  (ticked, warned) = (vacancies(state), unhappy_homes(state))
  appealing = readings(state, :appeal).filter(one => one.is_good).map(one => one.spot)
  for spot in state.grounds.all(:burrow).filter(spot => not state.colony.nests.has(spot)) {
    expect (verdict(state, spot) == "A pair would nest here.") == ticked.has(spot)
    expect appealing.has(spot) == ticked.has(spot)
  }

  nesters = state.colony.nests.values().flat_map(pair => [pair.female, pair.male])
  state.run_summer()
  report = state.summers[state.summers.size - 1]
  if nesters.any(band => report.lost.has(band)) { return }

  expect report.abandoned == warned
  if report.homeless > 0 { expect ticked.all(spot => report.settled.has(spot)) }
  if report.settled.first() is some(first) { expect ticked.has(first) }
}

test "a lens gives a figure for each square of turf, and the plain one gives none" {
  state = Game(1)
  expect readings(state, :plain).is_empty()
  expect readings(state, :safety).has(Reading { spot: at("G2"), value: 1, is_good: false })
  expect readings(state, :appeal).has(Reading { spot: at("G7"), value: 8, is_good: false })
}

test "each lens shows its own figure" {
  var state = Game(1)
  state.play(:build(:decoy), at("E7"))
  state.set_boats(:busy)
  shown = [Lens.company, Lens.safety, Lens.disturbance, Lens.appeal].flat_map(
    lens => readings(state, lens).filter(one => one.spot == at("D7"))
  )
  expect shown.map(one => (one.value, one.is_good))
    == [(2, true), (6, true), (5, false), (3, false)]
}

test "an egg's odds are those of the year that's forecast" {
  // G8 is among boulders and out of earshot, so gulls take 8% in a year that isn't theirs.
  (years, outlook, odds) = each((9, season.Outlook.gulls, 77), (12, season.Outlook.lean, 55))
  state = warden.played(1, years)
  expect state.outlook() == outlook
  expect verdict(state, at("G8")) == "Their egg's chance of fledging is {odds}%."
}
