import ./helpers { at, next_report }
import ./remarks { verdict }
import ./stage { Stage }
import ./warden

test "the pairs that are warned about do leave" {
  var state = warden.played(1, 6)
  expect unhappy_homes(state).is_empty()

  // With one neighbor each and no decoys, busy boats on the doorstep are too much.
  for spot in state.grounds.all(:decoy) { state.play(:take_away, spot) }
  for spot in [at("E8"), at("F8")] {
    if state.grounds.holds(spot, :burrow) { state.play(:take_away, spot) }
    state.play(:build(:boardwalk), spot)
  }

  state.set_boats(:busy)
  warned = unhappy_homes(state)
  expect not warned.is_empty()
  expect verdict(state, warned[0]) == "They'll leave, with appeal under 5."

  state.run_summer()
  expect warned.all(spot => not state.colony.nests.has(spot))
}

test "a burrow isn't ticked for the company of a pair that's leaving" {
  var state = warden.played(2, 6)
  for spot in state.grounds.all(:decoy) { state.play(:take_away, spot) }
  expect state.colony.nests.size == 1 and unhappy_homes(state).size == 1
  expect verdict(state, at("H7")) == "No pair will nest out of sight of others."
  expect vacancies(state).is_empty()
}

// These colonies are young, since that's when one pair's leaving matters most to its neighbors.
test "the ticks and the warnings come true, unless the winter takes a nesting bird" (
  seed: u8,
  kept_decoys: [Bool; 8],
  boats: habitat.Boats,
  boardwalk: u8,
) {
  set_time_limit(120s)
  var state = warden.played(seed, 6 + seed % 2)
  for i, spot in state.grounds.all(:decoy) {
    if not kept_decoys[i] { state.play(:take_away, spot) }
  }

  for name in ["D7", "E7", "E8", "E9"][..boardwalk % 5] {
    state.play(:build(:boardwalk), at(name)) catch _ {}
  }

  state.set_boats(boats)
  expect_true_survey(state)
}

test "they come true in a storm too, wherever the walls are" (seed: u8, walls: [Spot; 6]) {
  set_time_limit(120s)
  var state = warden.played(seed, 10)
  for spot in walls {
    state.play(:build(:wall), spot) catch _ {}
  }

  warden.prepare(edit state)
  expect_true_survey(state)
}

fn expect_true_survey(take state: Game) {
  (ticked, warned) = (vacancies(state), unhappy_homes(state))
  appealing = readings(state, :appeal).filter(one => one.is_good).map(one => one.spot)
  for spot in state.grounds.all(:burrow).filter(spot => not state.colony.nests.has(spot)) {
    expect (verdict(state, spot) == "A pair would nest here.") == ticked.has(spot)
    expect appealing.has(spot) == ticked.has(spot)
  }

  (pairs, visitors) = (state.colony.nests.values(), expected_visitors(state))
  nesters = pairs.flat_map(pair => [pair.female, pair.male])
  report = next_report(edit state)
  if nesters.any(band => report.lost.has(band)) { return }

  expect report.abandoned == warned
  if state.colony.nests.all((_, pair) => pairs.has(pair)) { expect report.visitors == visitors }
  if report.homeless > 0 { expect ticked.all(spot => report.settled.has(spot)) }
  if report.settled.first() is some(first) { expect ticked.has(first) }
}

test "a lens gives a figure for each square of turf, and the plain one gives none" {
  state = Game(1)
  expect readings(state, :plain).is_empty()
  expect readings(state, :safety).has(Reading { spot: at("G2"), value: 1, is_good: false })
  expect readings(state, :appeal).has(Reading { spot: at("G7"), value: 8, is_good: false })
}

test "each lens shows its own figure" {
  var state = Game(1)
  state.play(:build(:decoy), at("E7"))
  state.set_boats(:busy)
  shown = [Lens.company, Lens.safety, Lens.disturbance, Lens.appeal].flat_map(
    lens => readings(state, lens).filter(one => one.spot == at("D7"))
  )
  expect shown.map(one => (one.value, one.is_good))
    == [(2, true), (6, true), (5, false), (3, false)]
}

test "a pair whose only company is marked has a warning, which a wall clears" {
  var state = Stage { wind: :south, pairs: "H5", decoys: "H6" }.game()
  expect state.announced_threat().victims == [at("H6")] and unhappy_homes(state) == [at("H5")]
  state.play(:build(:wall), at("H7"))
  expect state.announced_threat().victims.is_empty()
    and unhappy_homes(state).is_empty()
    and state.fund == 850
  state.play(:take_away, at("H7"))
  expect state.announced_threat().victims == [at("H6")]
    and unhappy_homes(state) == [at("H5")]
    and state.fund == 1000

  state.run_summer()
  expect state.grounds.fixtures.keys() == [at("H5")] and state.colony.nests.is_empty()
}

test "ticks, figures and chances allow for a storm in its own spring, and not in the one before" {
  setting = Stage {
    wind: :west,
    pairs: "H6",
    chicks: "F6 I6",
    burrows: "G6",
    decoys: "G5",
    scarecrows: "H4",
  }

  (early, late) = (Stage { ..setting, year: 1982 }.game(), setting.game())
  expect early.announced_threat().victims == late.announced_threat().victims
  expect vacancies(early) == [at("G6")] and vacancies(late).is_empty()
  expect rate(early, at("I6")) == Rating { company: 3, safety: 8, disturbance: 0 }
  expect rate(late, at("I6")) == Rating { company: 0, safety: 5, disturbance: 0 }
  expect readings(late, :safety).has(Reading { spot: at("I6"), value: 5, is_good: true })
  expect verdict(early, at("I6")) == "Its chance of fledging is 92%."
  expect ["I6", "F6", "H6", "G6"].map(name => verdict(late, at(name))) == [
    "Its chance of fledging is 80%.",
    "Its chance of fledging is 0%.",
    "They'll be driven out, and lay no egg.",
    "No pair can nest here this summer.",
  ]
}

test "the expected visitors leave out a wrecked decoy, and follow a pair to its new burrow" {
  var state =
    Stage { wind: :west, pairs: "E7", burrows: "G8", decoys: "D7 H8", boardwalk: "C8 D8" }.game()
  state.set_boats(:cautious)

  // That's 4 for the island, 3 for the stroll and 3 for a pair three squares off.
  usual = 10 * 2
  expected = match state.outlook() {
    :press => usual * 2
    :fog => usual / 2
    else => usual
  }

  expect expected_visitors(state) == expected
  state.run_summer()
  expect state.summers.last()?.visitors == expected
}

// Each square of a patch by the boardwalk gets one of these, so that some pairs are lonely, some
// are crowded, and they compete for the burrows that are left.
type Plot = bare | grass | pair | burrow | chick | decoy

// A stage has no winter losses, and with no single birds no new pair can form.
test "the gifts are as expected, whoever stays, leaves or is driven out" (
  plots: [Plot; 10],
  wind: Wind,
  has_storm: Bool,
  stretches: u8,
) {
  set_time_limit(120s)
  patch = "E5 E6 E7 E8 F6 F7 G5 G7 H6 I7".words().list()
  [pairs, burrows, chicks, decoys] = [Plot.pair, Plot.burrow, Plot.chick, Plot.decoy].map(
    wanted => List.filled_by(10, i => if plots[i] == wanted { patch[i] } else { "" }).join(" ")
  )[..] else panic("there should be four")

  spring = Stage {
    wind,
    year: if has_storm { 1983 } else { 1982 },
    pairs,
    burrows,
    chicks,
    decoys,
    boardwalk: ["C8", "C7", "D7", "D6", "D5"][..stretches % 6].join(" "),
  }.game()

  for boats in habitat.Boats.all {
    var state = copy spring
    state.set_boats(boats)
    expected = expected_visitors(state)
    state.run_summer()
    expect state.summers.last()?.visitors == expected
  }
}
