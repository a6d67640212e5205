import test_tabs
import ../player { color_at, has_red_warning, open_game, pass_summer, text_of, use }
import ../rules/colony
import ../rules/game { Game }
import ../rules/stage { Stage }
import ../rules/story
import ../rules/warden
import ../scene/cast
import ../scene/layout

with test_tabs

test "the first summer pays what the forecast said, and sends its chicks to sea" {
  tab = open_game(Game(1))
  use(tab, "Burrow", "G7 G8")
  use(tab, "Chick", "G7 G8")
  use(tab, "Boardwalk", "C8")
  tab.click("Busy")

  // The island is worth 4 and the stroll 2, and busy boats bring 4 people for each, at $4 a head.
  expect text_of(tab, "#forecast") == "About $96 in gifts and a $500 grant."
  pass_summer(tab)
  expect tab.is_visible("24 visitors gave $96. The grant was $500.")
  expect tab.is_visible("2 of 2 chicks fledged.")
  expect text_of(tab, ".tally dd") == "1974|0|2|$1,806"
}

test "README.md's first spring runs as it says, whatever the island's seed" {
  set_time_limit(120s)
  tab = open_game(Game(each(1, 3, 999_999_999)))
  burrows = "F7 G7 F8 G8 H8 G9"
  for (tool, clicks, fund) in [
    ("Burrow", burrows, "$1,200"),
    ("Chick", burrows, "$720"),
    ("Boardwalk", "C8 C7 C6", "$630"),
  ] {
    use(tab, tool, clicks)
    expect text_of(tab, "#fund") == fund
  }

  expect text_of(tab, "#forecast") == "About $64 in gifts and a $500 grant."
  pass_summer(tab)
  expect tab.is_visible("16 visitors gave $64. The grant was $500.")
  expect text_of(tab, "#year, #fund") == "1974|$1,194"
}

test "the forecast is for the coming summer's outlook, and for the boats that were chosen" {
  var state = Game(1)
  state.run_summer()
  tab = open_game(state)
  expect text_of(tab, "#outlook") == "The newspapers call. Twice as many people want to visit."

  // The island and its jetty are worth 5, and the newspapers double the crowd.
  for (boats, gifts) in [("Busy", 160), ("Closed", 0), ("Cautious", 80)] {
    tab.click(boats)
    expect text_of(tab, "#forecast") == "About ${gifts} in gifts and a $500 grant."
  }

  pass_summer(tab)
  expect tab.is_visible("20 visitors gave $80. The grant was $500.")
}

test "visitors give more for the first nine stretches of boardwalk, and the first six decoys" {
  set_time_limit(120s)
  tab = open_game(Game(1))
  for (tool, clicks, gifts) in [
    ("Boardwalk", "C8 D8 E8 F8 G8 H8 I8 J8", 104),
    ("Boardwalk", "K8", 112),
    ("Boardwalk", "L8", 112),
    ("Decoy", "D7 E7 F7 G7 H7 I7", 160),
    ("Decoy", "J7", 160),
  ] {
    use(tab, tool, clicks)
    expect text_of(tab, "#forecast") == "About ${gifts} in gifts and a $500 grant."
  }

  expect text_of(tab, "#fund") == "$920"
  pass_summer(tab)
  expect tab.is_visible("40 visitors gave $160. The grant was $500.")
  expect text_of(tab, "#fund") == "$1,580"
}

test "a nesting pair is drawn at its burrow" {
  state = warden.played(1, 8)
  tab = open_game(state)
  test_tabs.wait(250ms)
  expect text_of(tab, "#pairs") == "6"
  for bird in state.colony.birds.filter(bird => bird.status is :nesting(_)) {
    feet = cast.perch(bird)
    plumage = [-5.0, 0.0, 5.0].map(right => color_at(tab, feet.moved(right, -12.0)))
    expect plumage.any(color => color.b > 220 or (color.g < 40 and color.b > 35))
    expect (layout.spot_under(feet).map(spot => colony.Status.nesting(spot))) == bird.status
  }
}

test "the count at sea leaves out the birds that are gone" {
  state = warden.played_in_calm(1, 12)
  fledged = state.summers.sum(past => story.met(past, :fledged))
  accounted_for = state.summers.sum(past => past.returned.size + past.given_up.size)
  expect state.summers.any(past => not past.given_up.is_empty())
  expect text_of(open_game(state), ".tally dd") == "1985|16|{fledged - accounted_for}|$2,332"
}

test "the gifts that are forecast for a storm's summer are those that it brings" {
  tab = open_game(Stage { wind: :west, pairs: "D7", decoys: "D6", boardwalk: "C8" }.game())
  tab.click("Cautious")
  forecast = text_of(tab, "#forecast")
  tab.click("Let summer come")
  expect forecast
    == "About ${player.saved_game(tab).summers[10].donations} in gifts and a $100 grant."
}

// Checks the forecast against the summer, and returns the burrows that then have pairs.
fn expect_gifts(setting: Stage, boats: Str, gifts: Int) -> Text {
  tab = open_game(Stage { ..setting, outlook: :fair }.game())
  tab.click(boats)
  expect text_of(tab, "#forecast").starts_with("About ${gifts} in gifts")
  tab.click("Let summer come")
  after = player.saved_game(tab)
  expect after.summers.last()?.donations == gifts
  after.colony.nests.keys().map(spot => spot.name()).join(" ")
}

test "the expected gifts leave out pairs that the boats will drive off" {
  setting = Stage { year: 1980, pairs: "E6 E7", boardwalk: "C8 C7 D7" }
  (boats, gifts) = each(("Busy", 128), ("Cautious", 64))
  expect expect_gifts(setting, boats, gifts) == ""
}

test "the expected gifts count a pair that's about to leave at the burrow that it will move to" {
  (decoys, gifts, home) = each(("H6 H7", 88, "G7"), ("H6 H7 F5 F6", 152, "E6"))
  setting = Stage { year: 1980, pairs: "E6", burrows: "G7", decoys, boardwalk: "C8 C7 D7" }
  expect expect_gifts(setting, "Cautious", gifts) == home
}

test "the expected gifts leave out a pair whose company a storm will wreck" {
  setting = Stage { wind: :south, pairs: "E5", decoys: "E6 F6", boardwalk: "C8 C7" }
  expect expect_gifts(setting, "Cautious", 56) == ""
}

test "the advice says where a wall would help, and moves on once it's built" {
  tab = open_game(Stage { wind: :south, pairs: "H5", decoys: "H6" }.game())
  expect text_of(tab, "#advice") == "The storm threatens 1 pair. A wall at H7 would help them."
  expect has_red_warning(tab, "H5")
  use(tab, "Wall", "H7")
  expect not text_of(tab, "#advice").contains("storm") and not has_red_warning(tab, "H5")
}
