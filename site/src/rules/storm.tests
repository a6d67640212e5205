import json
import ./game { Game }
import ./helpers { at, squares }
import ./stage { Stage }

test "a storm marks and wrecks what's in its path, unless it's behind a wall or among boulders" {
  (wind, expected) = each((Wind.west, "E5 H6"), (Wind.east, "I6"))
  var state = Stage { wind, walls: "D6", burrows: "E5 E6 G6 H6 G7 I6" }.game()
  expect state.announced_threat().victims == squares(expected)

  spared = state.grounds.all(:burrow).filter(spot => not squares(expected).has(spot))
  state.run_summer()
  expect state.grounds.all(:burrow) == spared and state.grounds.holds(at("D6"), :wall)
}

test "a threat is announced for two springs, but is this summer's only in the second" {
  setting = Stage { wind: :west, walls: "D6", chicks: "E5 E6" }
  (early, late) = (Stage { ..setting, year: 1982 }.game(), setting.game())
  threat = early.announced_threat()
  expect threat.victims == [at("E5")]
  expect squares("E5 F5 E6 G7 I6").filter(spot => threat.exposes(spot)) == squares("E5 F5")
  expect early.threat_this_summer() == Threat {} and early.doomed_chicks().is_empty()
  expect late.announced_threat() == threat and late.threat_this_summer() == threat
  expect late.doomed_chicks() == [at("E5")]
}

test "only a wall that's straight upwind gives shelter" {
  (wall, is_marked) = each(("F6", true), ("E4", true), ("F1", true), ("F2", false))
  var state = Stage { wind: :north, scarecrows: "F5" }.game()
  state.play(:build(:wall), at(wall))
  expect state.announced_threat().victims.has(at("F5")) == is_marked
  state.run_summer()
  expect state.grounds.holds(at("F5"), :scarecrow) == not is_marked
}

test "each path ends at the middle of the island, and a wall shelters whatever is between" {
  (wind, wall, expected) = each(
    (Wind.north, "H2", "I5"),
    (Wind.south, "H9", "I6"),
    (Wind.west, "E5", "H6 H7"),
    (Wind.east, "L5", "I6"),
  )
  state = Stage { wind, walls: wall, decoys: "H5 I5 H6 I6", burrows: "H7", boardwalk: "C8" }.game()
  expect state.announced_threat().victims == squares(expected)
}

test "a storm is announced for two springs, first for 1983 and then every two or three years" (
  seed: u32,
) {
  var state = Game(seed), heard = List<Storm?>()
  for _ in 1973..2020 {
    heard.push(state.warning())
    state.run_summer()
  }

  storms = Set.of(heard.filter_map(warning => warning)).keys()
  expect storms[0].year == 1983 and storms[storms.size - 1].year >= 2018
  for i in 1..storms.size { expect storms[i].year - storms[i - 1].year is 2 | 3 }
  for i, warning in heard {
    expect warning == storms.first_where(one => one.year - (1973 + i) is 0 | 1)
    expect state.summers[i].storm?.wind == storms.first_where(one => one.year == 1973 + i)?.wind
  }

  expect json.try_decode<Game>(json.encode(state)) == state
}

test "each wind is as likely as the others, and so is each gap" {
  seeds = List.filled_by(800, seed => u32(seed))
  for wind in Wind.all {
    expect 160 < seeds.count(seed => Storm(seed, 1983).wind == wind) < 240
  }

  expect 160 < seeds.count(seed => Storm(seed, 1983).wind == Storm(seed, 1985).wind) < 240
  expect 350 < seeds.count(seed => year_after(seed, 1983) == 1985) < 450
}
