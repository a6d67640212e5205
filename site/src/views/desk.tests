import test_tabs
import ../player { color_near, open_game, text_of, use }
import ../rules/game { Game }
import ../rules/warden

with test_tabs

test "the first summer pays what the forecast said, and sends its chicks to sea" {
  tab = open_game(Game(1))
  use(tab, "Burrow", "G7 G8")
  use(tab, "Chick", "G7 G8")
  use(tab, "Boardwalk", "C8")
  tab.click("Busy")

  // The island is worth 4 and the stroll 2, and busy boats bring 4 people for each, at $4 a head.
  expect text_of(tab, "#forecast") == "Expect about $96 in gifts, and a grant of $500."
  tab.click("Let summer come")
  expect tab.is_visible("24 visitors gave $96. The grant was $500.")
  expect tab.is_visible("2 of 2 chicks fledged.")
  expect text_of(tab, ".tally dd") == "1974|0|2|$1,806"
}

test "a nesting pair is drawn at its burrow" {
  state = warden.played(1, 8)
  tab = open_game(state)
  expect text_of(tab, "#pairs") == "6"
  for spot, _ in state.colony.nests {
    bellies =
      [-24.0, -20.0, -16.0, -12.0, -8.0].map(right => color_near(tab, spot.name(), right, 1.0))
    expect bellies.any(color => color.b > 220)
      or bellies.any(color => color.g < 40 and color.b > 35)
  }
}
