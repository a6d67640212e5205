import test_tabs { BrowserTab, css }
import ../player {
  color_near, has_red_warning, has_storm_mark, has_tick, open_game, pass_summer, point_to,
  saved_game, tap_square, text_of, use,
}
import ../rules/game { Game }
import ../rules/stage { Stage }
import ../rules/warden

with test_tabs

// Those of some squares that have a storm's purple mark on them.
fn marked_among(tab: BrowserTab, squares: Str) -> Text {
  squares.words().list().filter(square => has_storm_mark(tab, square)).join(" ")
}

test "the first warning comes in spring 1982, outlasts a reload, and goes with its storm" {
  set_time_limit(120s)
  tab = open_game(warden.played(1, 8))
  tab.set_reduced_motion(true)
  expect tab.count(css("#storm, #warning")) == 0
  button = tab.bounding_box("Let summer come")

  tab.click("Let summer come")
  expect text_of(tab, "#year, #storm, #warning h2") == "1982|1983: south storm|A storm next year"
  expect tab.bounding_box("Let summer come") == button
  tab.reload()
  expect text_of(tab, "#storm") == "1983: south storm"

  built = saved_game(tab).grounds
  tab.click("Let summer come")
  expect text_of(tab, "#year, #storm, #warning h2") == "1983|1983: south storm|A storm this year"
  expect saved_game(tab).grounds == built
  test_tabs.wait(1s)
  tab.click("Let summer come")
  expect text_of(tab, "#year") == "1984" and not text_of(tab, "#storm").contains("1983")
}

test "the path is shaded, and the marks and the warning follow every play" {
  set_time_limit(120s)
  all = "E5 E6 G6 H6 G7 I6"
  (year, chicks) = each((1982, ""), (1983, " 1 relocated chick would be lost."))
  tab = open_game(Stage { wind: :west, year, walls: "D6", burrows: all }.game())
  expect color_near(tab, "H4", 15.0, 12.0).g < 145 and color_near(tab, "I4", 15.0, 12.0).g > 145
  expect marked_among(tab, all) == "E5 H6"
  expect text_of(tab, "#warning p")
    == "It will cross columns A–H from the west, as summer 1983 comes. As the island stands, it would wreck 2 burrows (E5, H6)."

  use(tab, "Chick", "E5 E6")
  expect text_of(tab, "#warning p").ends_with("(E5, H6).{chicks}")
  use(tab, "Take away", "D6")
  expect marked_among(tab, all) == "E5 E6 G6 H6"
  use(tab, "Wall", "D5 D6 F6")
  expect marked_among(tab, all) == ""
    and text_of(tab, "#warning p").ends_with("it would wreck nothing.")
}

test "a chick is said to be lost only in the storm's own spring, and the storm then takes it" {
  tab = open_game(Stage { wind: :west, year: 1982 }.game())
  use(tab, "Burrow", "F6")
  for (chicks, lost) in [("", 0), (" 1 relocated chick would be lost.", 1)] {
    use(tab, "Chick", "F6")
    expect text_of(tab, "#warning p").ends_with("it would wreck 1 burrow (F6).{chicks}")
    expect marked_among(tab, "F6") == "F6"
    pass_summer(tab)
    expect (saved_game(tab).summers.last()?.storm?.chicks_lost.size else 0) == lost
  }
}

test "the inspector says whether a square is exposed" {
  tab = open_game(Stage { wind: :west, year: 1982, walls: "D6", burrows: "E5" }.game())
  for (square, words) in [
    ("E5", "Exposed to the 1983 storm, which would wreck it."),
    ("A5", "Exposed to the 1983 storm."),
    ("D6", "Exposed to the 1983 storm, but it will stand."),
    ("G6", "Sheltered from the 1983 storm by a wall."),
    ("G7", "Sheltered from the 1983 storm by boulders."),
    ("I6", "Out of the path of the 1983 storm."),
  ] {
    point_to(tab, square)
    expect text_of(tab, "#exposure") == words
  }
}

test "a wall's shelter is shown before it's built, even if the fund can't pay" {
  tab = open_game(Stage { wind: :west, fund: each(1000, 0) }.game())
  tab.click("Wall")
  point_to(tab, "D6")
  expect text_of(tab, "#lee") == "A wall here would shelter E6, F6, G6 from the west."
  lit = ["C6", "D5", "E6", "F6", "G6", "H6"].filter(
    square => color_near(tab, square, 15.0, 12.0).r > 170
  )
  expect lit.join(" ") == "E6 F6 G6"
}

test "a finger's first tap shows a wall's shelter, for every wind if none is announced" {
  tab = open_game(Game(1))
  tab.click("Wall")
  for (lee, fund) in [
    ("A wall here would shelter B5, C5, D5, A6, A7, depending on the wind.", "$1,500"),
    ("", "$1,350"),
  ] {
    tap_square(tab, "A5", pause: 0s)
    expect text_of(tab, "#lee") == lee and text_of(tab, "#fund") == fund
  }
}

// Those of some squares that are lit in orange or yellow.
fn lit_among(tab: BrowserTab, squares: Str) -> Text {
  squares.words().list().filter(square => color_near(tab, square, 22.0, 15.0).r > 170).join(" ")
}

test "a chosen thing is lit until it's let go" {
  // The storm's path shades F6, and not J6.
  tab = open_game(Stage { wind: :west, decoys: "F6 J6" }.game())
  use(tab, "Move", "F6")
  under_cursor = color_near(tab, "F6", 22.0, 15.0)
  point_to(tab, "L5")
  expect lit_among(tab, "F6 J6") == "F6" and color_near(tab, "F6", 22.0, 15.0) == under_cursor
  tab.press("escape")
  expect lit_among(tab, "F6 J6") == ""
}

test "a chosen wall shows its shelter from the square that's pointed at, and the marks follow it" {
  set_time_limit(120s)
  tab = open_game(Stage { wind: :west, walls: "D6", burrows: "E6 H6" }.game())
  use(tab, "Move", "D6")
  point_to(tab, "G6")
  expect text_of(tab, "#lee") == "A wall here would shelter H6, I6, J6 from the west."
  expect lit_among(tab, "E6 F6 H6 I6 J6 K6") == "H6 I6 J6" and marked_among(tab, "E6 H6") == "H6"

  use(tab, "Move", "G6")
  point_to(tab, "G5")
  expect text_of(tab, "#lee") == "" and marked_among(tab, "E6 H6") == "E6"
}

test "the ticks and red warnings follow a decoy that's moved" {
  tab = open_game(Stage { year: 1980, pairs: "K7", burrows: "E7", decoys: "L7" }.game())
  for (clicks, has_badges) in [("", false), ("L7 D7", true)] {
    use(tab, "Move", clicks)
    expect has_tick(tab, "E7") == has_badges and has_red_warning(tab, "K7") == has_badges
  }
}
