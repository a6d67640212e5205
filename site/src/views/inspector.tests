import test_tabs
import ../player { color_near, has_red_warning, has_tick, open_game, point_to, text_of, use }
import ../rules/game { Game }
import ../rules/stage { Stage }
import ../rules/warden

with test_tabs

test "a square's figures follow what's built around it" {
  tab = open_game(Game(1))
  use(tab, "Burrow", "D7")
  expect text_of(tab, "#inspector dd") == "0|6|2|4"
  expect tab.is_visible("No pair will nest out of sight of others.")

  use(tab, "Decoy", "E7 F7")
  point_to(tab, "D7")
  expect text_of(tab, "#inspector dd") == "3|6|2|7"
  expect tab.is_visible("A new pair wants an appeal of 8.")
  expect not has_tick(tab, "D7")

  tab.click("Closed")
  point_to(tab, "D7")
  expect tab.is_visible("A pair would nest here.")
  expect has_tick(tab, "D7")

  // At safety 6, gulls take 16% of chicks.
  use(tab, "Chick", "D7")
  expect tab.is_visible("Its chance of fledging is 84%.")
}

test "a pair that's leaving isn't counted as company for an empty burrow" {
  var state = warden.played(2, 6)
  for spot in state.grounds.all(:decoy) { state.play(:take_away, spot) }
  tab = open_game(state)
  point_to(tab, "H7")
  expect text_of(tab, "#inspector dd") == "0|6|0|6"
}

test "the safety map tints safe squares blue, and those by the gulls orange" {
  tab = open_game(Game(1))
  tab.click("Safety")
  (safe, risky) = (color_near(tab, "E7", 15.0, 12.0), color_near(tab, "G3", 15.0, 12.0))
  expect safe.b > safe.r and risky.r > risky.g
}

test "a pair's odds count hunger, and a pair that will leave is marked in red" {
  set_time_limit(120s)
  tab = open_game(warden.played(1, 6))
  point_to(tab, "G8")

  // Among boulders gulls take 8%, and then hunger takes 8% of the rest.
  expect tab.is_visible("Their egg's chance of fledging is 84%.")
  expect not has_red_warning(tab, "G8")

  use(tab, "Take away", "F6 I7 H9 G5 E8 F8")
  use(tab, "Boardwalk", "E8 F8")
  tab.click("Busy")
  expect has_red_warning(tab, "G8")
  expect text_of(tab, "#advice").starts_with("2 pairs are about to leave.")
}

test "a pair's prospects follow its company, the boats and a wall" {
  tab = open_game(Stage { year: 1980, pairs: "H6", fund: 500, outlook: :fair }.game())
  for (button, clicks, words) in [
    ("Look", "", "They'll leave, with no company."),
    ("Decoy", "J6", "Their egg's chance of fledging is 73%."),
    ("Busy", "", "Their egg's chance of fledging is 68%."),
    ("Wall", "G6", "They'll leave, with appeal under 5."),
  ] {
    use(tab, button, clicks)
    point_to(tab, "H6")
    expect tab.is_visible(words)
  }

  expect text_of(tab, "#inspector dd") == "1|3|1|3"
}
