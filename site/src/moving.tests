// The Move tool, as a player uses it.
import test_tabs { BrowserTab }
import ./player {
  canvas, open_game, point_to, saved_game, store_game, swipe, tap_square, text_of, use,
}
import ./rules/game { Game }
import ./rules/helpers { at, squares }
import ./rules/stage { Save, Stage }

with test_tabs

fn exposed_decoy() -> Game { Stage { wind: :west, decoys: "F6", fund: 500 }.game() }

fn safety_of(tab: BrowserTab, square: Str) -> Text {
  point_to(tab, square)
  text_of(tab, "#inspector dl div:nth-child(2) dd")
}

fn would_wreck(tab: BrowserTab, things: Str) -> Bool {
  text_of(tab, "#warning p").ends_with("it would wreck {things}.")
}

test "a decoy that's moved out of a storm's path is spared" {
  tab = open_game(exposed_decoy())
  use(tab, "Move", "F6")
  expect text_of(tab, "#chosen") == "Decoy at F6 chosen."
  expect saved_game(tab) == exposed_decoy() and would_wreck(tab, "1 decoy (F6)")

  use(tab, "Move", "J6")
  expect text_of(tab, "#fund, #chosen") == "$490" and would_wreck(tab, "nothing")
  tab.reload()
  expect text_of(tab, "#fund") == "$490" and would_wreck(tab, "nothing")
  tab.click("Let summer come")
  expect saved_game(tab).summers[10].storm?.wrecked.size == 0
  expect saved_game(tab).grounds.all(:decoy) == [at("J6")]
}

test "a wall takes its shelter and its gulls with it" {
  tab = open_game(
    Stage { wind: :west, year: each(1982, 1983), walls: "D6", burrows: "E6 H6", fund: 500 }.game()
  )
  expect would_wreck(tab, "1 burrow (H6)")
  expect safety_of(tab, "E6") == "3" and safety_of(tab, "H6") == "5"
  use(tab, "Move", "D6 G6")
  expect would_wreck(tab, "1 burrow (E6)")
  expect safety_of(tab, "E6") == "5" and safety_of(tab, "H6") == "3"
}

test "a square that won't do is refused with a reason, and another can be tried" {
  before = Stage { year: 1980, burrows: "H6", decoys: "J6", fund: 500 }.game()
  tab = open_game(before)
  use(tab, "Move", "H6")
  for (square, reason) in [
    ("F2", "Burrows need turf or boulders."),
    ("A1", "That can't go on this ground."),
    ("J6", "There's something here already."),
  ] {
    use(tab, "Move", square)
    expect tab.is_visible(reason) and saved_game(tab) == before
  }

  use(tab, "Move", "K6")
  expect text_of(tab, "#fund") == "$490" and saved_game(tab).grounds.all(:burrow) == [at("K6")]
}

test "a pair's burrow can't be chosen, and a boardwalk can't be broken" {
  before = Stage { pairs: "F6", boardwalk: "C8 D8 E8" }.game()
  tab = open_game(before)
  use(tab, "Move", "F6")
  expect tab.is_visible("A burrow can't be moved while a pair is nesting in it.")
  use(tab, "Move", "D8 C7")
  expect tab.is_visible("That would cut off the rest of the boardwalk. Start from its far end.")
  expect saved_game(tab) == before
}

test "a thing that's moved keeps its age, and the $10 is never returned" {
  tab = open_game(Stage { year: 1980, fund: 500 }.game())
  for (tool, clicks, fund) in [
    ("Decoy", "F6", "$460"), ("Move", "F6 J6", "$450"), ("Take away", "J6", "$490"),
  ] {
    use(tab, tool, clicks)
    expect text_of(tab, "#fund") == fund
  }

  store_game(tab, exposed_decoy())
  use(tab, "Move", "F6 J6")
  expect text_of(tab, "#fund") == "$490"
  use(tab, "Take away", "J6")
  expect text_of(tab, "#fund") == "$490" and saved_game(tab).grounds.fixtures.is_empty()
}

test "a chick that was moved is still refunded, and goes before its old burrow does" {
  tab = open_game(Stage { year: 1980, burrows: "F6", pairs: "H6", fund: 500 }.game())
  nothing_there = "There's nothing of yours here to take away."
  for (tool, clicks, fund) in [
    ("Chick", "F6", "$420"), ("Move", "F6 J6", "$410"), ("Take away", "J6", "$490"),
  ] {
    use(tab, tool, clicks)
    expect text_of(tab, "#fund") == fund
  }

  expect saved_game(tab).grounds.all(:burrow) == squares("H6 J6")
  use(tab, "Take away", "J6")
  expect saved_game(tab).grounds.all(:burrow) == [at("H6")] and not tab.is_visible(nothing_there)
  use(tab, "Take away", "J6")
  expect tab.is_visible(nothing_there)
  use(tab, "Take away", "H6")
  expect tab.is_visible("This burrow is occupied.") and text_of(tab, "#fund") == "$490"
}

test "a stretch of boardwalk is refused for its new square first, and only then for its price" {
  before = Stage { year: 1980, boardwalk: "C8 D8 E8", fund: 9 }.game()
  too_dear = "The fund can't pay for that."
  tab = open_game(before)
  use(tab, "Move", "D8 J6")
  expect tab.is_visible("A boardwalk has to join the jetty or another boardwalk, edge to edge.")
  use(tab, "Move", "C7")
  expect tab.is_visible("That would cut off the rest of the boardwalk. Start from its far end.")
  expect text_of(tab, "#chosen") == "Boardwalk at D8 chosen." and not tab.is_visible(too_dear)

  tab.press("escape")
  use(tab, "Move", "E8 C7")
  expect tab.is_visible(too_dear) and saved_game(tab) == before
}

test "the keyboard alone can move a scarecrow with the last $10, but not with $9" {
  (fund, left, square, safety) = each((9, "$9", "H4", "8"), (10, "$0", "L5", "5"))
  tab = open_game(Stage { year: 1980, scarecrows: "H4", fund }.game())
  tab.focus(canvas)
  for key in "9 enter right up up enter right right right right down enter".words() {
    tab.press(key)
  }

  expect tab.is_visible("The fund can't pay for that.") == (fund == 9)
  expect saved_game(tab).grounds.all(:scarecrow) == [at(square)]
  expect text_of(tab, "#fund") == left and safety_of(tab, "H6") == safety
}

type Release = escape | same_square | other_tool | reload

test "letting go is free, and leaves nothing to put down" {
  tab = open_game(exposed_decoy())
  use(tab, "Move", "F6")
  match each(Release.escape, Release.same_square, Release.other_tool, Release.reload) {
    :escape => tab.press("escape")
    :same_square => use(tab, "Move", "F6")
    :other_tool => tab.press("1")
    :reload => tab.reload()
  }

  use(tab, "Move", "J6")
  expect tab.is_visible("There's nothing there to move.") and saved_game(tab) == exposed_decoy()
}

test "summer lets go of a thing, whether or not the storm wrecks it" {
  (square, left) = each(("F6", ""), ("K6", "K6"))
  tab = open_game(Stage { wind: :west, decoys: square, fund: 500 }.game())
  tab.set_reduced_motion(each(false, true))
  use(tab, "Move", square)
  tab.click("Let summer come")
  expect text_of(tab, "#chosen") == ""
  if tab.is_visible("Skip") { tab.click("Skip") }

  use(tab, "Move", "J6")
  expect tab.is_visible("There's nothing there to move.")
  expect saved_game(tab).grounds.all(:decoy) == squares(left) and text_of(tab, "#fund") == "$600"
}

test "a thing is let go if another tab replaces it, its spring or its island" {
  var replaced = exposed_decoy(), later = Save { ..Save(exposed_decoy()), storm_year: 1990 }.open()
  replaced.play(:take_away, at("F6"))
  replaced.play(:build(:wall), at("F6"))
  later.run_summer()
  other = each(replaced, later, Save { ..Save(exposed_decoy()), seed: 5000 }.open())

  tab = open_game(exposed_decoy())
  use(tab, "Move", "F6")
  store_game(tab, other)
  use(tab, "Move", "J6")
  expect tab.is_visible("There's nothing there to move.") and saved_game(tab) == other
}

test "two tabs that choose the same thing move it once" {
  set_time_limit(120s)
  (first, second) = (open_game(exposed_decoy()), open_game(exposed_decoy()))
  use(first, "Move", "F6")
  use(second, "Move", "F6 J6")
  use(first, "Move", "K6")
  expect saved_game(first).grounds.all(:decoy) == [at("J6")] and text_of(first, "#fund") == "$490"
}

test "dragging moves nothing, whether or not a thing is chosen" {
  tab = open_game(exposed_decoy())
  for (clicks, start, path) in [
    ("", "F6", "J6"), ("F6", "J6", "L6"), ("", "J6", "L6 J6"), ("", "F6", "J6"),
  ] {
    use(tab, "Move", clicks)
    point_to(tab, start)
    tab.pointer_down()
    for square in path.words() { point_to(tab, square) }
    tab.pointer_up()
    expect saved_game(tab) == exposed_decoy()
  }
}

test "two taps move even a wall, and a swipe between them does nothing" {
  tab = open_game(Stage { walls: "D6", fund: 500 }.game())
  tab.click("Move")
  tap_square(tab, "D6", pause: 0s)
  swipe(tab, "K5", "F5")
  expect text_of(tab, "#fund, #chosen") == "$500|Wall at D6 chosen."
  tap_square(tab, "G6", pause: 0s)
  expect saved_game(tab).grounds.all(:wall) == [at("G6")] and text_of(tab, "#fund") == "$490"
}
