import test_tabs { css }
import ../player { open_game, pass_summer, text_of }
import ../rules/game { Game }
import ../rules/stage { Stage }
import ../rules/warden

with test_tabs

test "the logbook starts blank" {
  tab = open_game(Game(1))
  tab.click("Logbook")
  expect tab.is_visible("A blank page")
}

test "the chart has each year's pairs, and the newest entry comes first" {
  tab = open_game(warden.played(1, 8))
  tab.click("Logbook")
  expect text_of(tab, "svg .count") == "0|0|0|0|0|2|4|6"
  expect text_of(tab, "svg .year") == "1973|1974|1975|1976|1977|1978|1979|1980"

  // The goal of 25 pairs is the full height of 170, so six pairs are 40.8.
  height = tab.attribute(css("svg[role=img] rect:last-of-type"), "height")?.to_float() else 0.0
  expect height.is_near(40.8, 0.001)
  expect tab.texts(css("article h2"))[0] == "1980 A fair summer"
}

fn open_logbook(years: Int) -> test_tabs.BrowserTab {
  var state = Game(1)
  for _ in 0..years { state.run_summer() }
  tab = open_game(state)
  tab.click("Logbook")
  tab
}

test "the chart's first year isn't cut off in a long game" {
  tab = open_logbook(60)
  expect tab.bounding_box(css(".year", text: "1973")).x >= tab.bounding_box(css("svg[role=img]")).x
}

test "however long the game, every label is inside the chart, and no two years overlap" {
  set_time_limit(120s)
  tab = open_logbook(each(1, 25, 26, 49, 101))
  chart = tab.bounding_box(css("svg[role=img]"))
  for label in tab.bounding_boxes(css("svg[role=img] text")) {
    expect chart.x <= label.x and label.x + label.width <= chart.x + chart.width
  }

  years = tab.bounding_boxes(css(".year"))
  for i in 1..years.size { expect not years[i - 1].overlaps(years[i]) }
}

test "the report and the logbook both tell of a storm, and count pairs and eggs apart" {
  tab = open_game(
    Stage { wind: :west, pairs: "H6 J6", decoys: "I5 I7", burrows: "I6", singles: 2 }.game()
  )
  pass_summer(tab)
  for screen in ["Island", "Logbook"] {
    tab.click(css("[role=tab]", text: screen))
    expect tab.is_visible("A storm from the west wrecked 1 burrow (H6).")
    expect tab.is_visible("It drove out 1 pair: Pip and Skerry (H6).")
    expect tab.is_visible(
      "2 pairs nested, 1 newly settled. They laid 1 egg, since a pair that's driven out lays none. 1 pair found no burrow good enough."
    )
  }
}
