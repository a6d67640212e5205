import test_tabs { wait }
import ../player { color_near, open_game, text_of }
import ../rules/stage { Stage }
import ./pageant

test "things stand until the front gets to them, and go in the order that it does" {
  (wind, first, second) = each(
    (Wind.west, "C5", "H5"),
    (Wind.east, "N6", "I6"),
    (Wind.north, "H2", "H5"),
    (Wind.south, "H9", "H6"),
  )
  var state = Stage { wind, decoys: first, scarecrows: second }.game()
  state.run_summer()
  damage = state.summers.last()?.storm else panic("there was no storm")

  var seen = Set<(Bool, Bool)>()
  for frame in 0..=50 {
    upright = figures(damage, gathering + F64(frame) / 100.0, 0.0).filter(one => one.lift == 0.0)
    seen.add(
      (
        upright.any(one => one.sprite == sprites.decoy),
        upright.any(one => one.sprite == sprites.scarecrow),
      )
    )
  }

  expect seen.keys() == [(true, true), (false, true), (false, false)]
  expect figures(damage, 0.0, 0.0).is_empty()
}

test "a lost chick goes with the storm, and a pair that's driven out doesn't" {
  before = Stage { wind: :west, pairs: "H6", chicks: "E6" }.game()
  var after = copy before
  after.run_summer()
  for (progress, chicks) in [(gathering, 1), (-0.01, 0), (0.5, 0)] {
    all = pageant.figures(before, after, progress, 0.0)
    expect all.count(one => one.sprite == sprites.puffling) == chicks
    expect all.count(one => one.sprite == sprites.puffin) == 2
  }
}

fn has_hole(tab: test_tabs.BrowserTab, square: Str) -> Bool {
  color_near(tab, square, 0.0, 0.0).g < 45
}

test "the show breaks an exposed burrow, spares one behind a wall, and counts the eggs"
    with test_tabs {
  set_time_limit(120s)
  tab = open_game(
    Stage { wind: :west, walls: "D6", burrows: "E5 E6 I6", pairs: "H6 J6", decoys: "I5 I7" }.game()
  )
  tab.click("Let summer come")
  expect text_of(tab, "#caption") == "April. A storm comes out of the west."
  expect has_hole(tab, "E5") and has_hole(tab, "E6")
  wait(5s)
  expect text_of(tab, "#caption") == "May. We watch the sea…"
  expect not has_hole(tab, "E5") and has_hole(tab, "E6")
  wait(5s)
  expect text_of(tab, "#caption") == "June. 1 egg, one to a burrow."
  wait(5s)
  expect text_of(tab, "#year, #pairs") == "1984|2"
}

test "a storm can be skipped, and isn't shown to someone who asks for less motion" with test_tabs {
  set_time_limit(120s)
  is_still = each(false, true)
  tab = open_game(Stage { wind: :west, burrows: "E5" }.game())
  tab.set_reduced_motion(is_still)
  tab.click("Let summer come")
  expect tab.is_visible("Skip") == not is_still
  if not is_still { tab.press("escape") }
  expect tab.is_visible("A storm from the west wrecked 1 burrow (E5).") and not has_hole(tab, "E5")
}
