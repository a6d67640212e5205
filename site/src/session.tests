import json
import test_tabs { css, wait }
import ./player { open_game, pass_summer, reopen, saved_game, store_game, text_of, use }
import ./rules/game { Game }
import ./rules/helpers { at }
import ./rules/warden

with test_tabs

fn eve_of_return() -> Game {
  var state = warden.played(1, 5)
  warden.prepare(edit state)
  state
}

test "a summer is narrated as it plays, and the figures wait for its end" {
  set_time_limit(120s)
  tab = open_game(eve_of_return())
  tab.click("Let summer come")
  wait(3s)
  expect text_of(tab, "#caption").ends_with("and 3 others came home.")
  wait(3s)
  expect text_of(tab, "#caption") == "June. 2 eggs, one to a burrow."
  wait(3s)
  expect text_of(tab, "#caption") == "August. 3 chicks slip away to sea."
  expect text_of(tab, "#year, #pairs") == "1978|0"
  wait(2s)
  expect text_of(tab, "#year, #pairs") == "1979|2" and tab.count(css("#caption")) == 0
  expect tab.is_visible("The first puffin comes home: $300")
}

test "an empty island's summer has four captions, and is over in six seconds" {
  tab = open_game(Game(1))
  tab.click("Let summer come")
  var captions = Set<Text>()
  for _ in 0..24 {
    for caption in tab.texts(css("#caption")) { _ = captions.add(caption) }
    wait(250ms)
  }

  expect captions.keys() == [
    "May. We watch the sea…",
    "No puffin came in from the sea.",
    "June. Not an egg on the island.",
    "August. The island is quiet.",
  ]
  expect tab.is_visible("Spring 1974") and text_of(tab, "#fund") == "$2,040"
}

test "nothing can be built during a summer, and a second press doesn't start another" {
  tab = open_game(Game(1))
  tab.click("Let summer come")
  tab.press("enter")
  use(tab, "Burrow", "F6")
  tab.press("escape")
  expect text_of(tab, "#year") == "1974"
  expect saved_game(tab).grounds.count(:burrow) == 0
}

test "a reload in midsummer neither loses the year nor changes its luck" {
  var expected = eve_of_return()
  tab = open_game(expected)
  tab.click("Let summer come")
  wait(1s)
  tab.reload()
  expected.run_summer()
  expect text_of(tab, "#year") == "1979" and saved_game(tab) == expected
}

test "a play in another tab ends the show" {
  set_time_limit(120s)
  (first, second) = (open_game(Game(1)), open_game(Game(1)))
  first.click("Let summer come")
  expect first.is_visible("Skip")
  second.click("Let summer come")
  expect text_of(first, "#year") == "1975" and not first.is_visible("Skip")
}

test "starting over asks first, and leaves nothing of the old island" {
  tab = open_game(warden.played(1, 7))
  tab.click("Register")
  tab.click(css("tbody button", text: "Oskar"))
  tab.click("Guide")
  tab.click("Start a new island")
  tab.click("Cancel")
  expect text_of(tab, "#year") == "1980"

  tab.click("Start a new island")
  tab.click("Start again")
  expect text_of(tab, ".tally dd") == "1973|0|0|$1,500"
  use(tab, "Burrow", "G7 G8 H8")
  use(tab, "Chick", "G7 G8 H8")
  pass_summer(tab)
  tab.click("Register")
  expect text_of(tab, "#family h2") == "Pip #001"
}

test "a damaged save is reported, and the page still plays" {
  tab = open_game(Game(1))
  tab.store(:local, "puffins", `{"seed":`)
  tab.reload()
  expect tab.is_visible("Your saved island couldn't be read, so this is a new one.")
  use(tab, "Burrow", "F6")
  expect text_of(tab, "#fund") == "$1,450"
}

test "a save that breaks a rule is reported, and is set aside at the next play" {
  var state = Game(1)
  state.play(:build(:decoy), at("A6"))
  in_the_sea = json.encode(state).replace(json.encode(at("A6")), json.encode(at("A1")))
  tab = open_game(state)
  expect text_of(tab, "#fund") == "$1,460"

  tab.store(:local, "puffins", in_the_sea)
  tab.reload()
  expect tab.is_visible("Your saved island couldn't be read, so this is a new one.")
  use(tab, "Burrow", "F6")
  expect text_of(tab, "#fund") == "$1,450" and tab.stored(:local, "puffins.unread") == in_the_sea
}

test "a second damaged save is set aside without replacing the first" {
  tab = open_game(Game(1))
  for damaged in ["first", "second"] {
    tab.store(:local, "puffins", damaged)
    tab.reload()
    use(tab, "Burrow", "F6")
  }

  expect tab.stored(:local, "puffins.unread") == "first"
  expect tab.stored(:local, "puffins.unread.2") == "second"
  expect text_of(tab, "#fund") == "$1,450"
}

test "someone who asks for less motion gets the summer's report at once" {
  tab = open_game(Game(1))
  tab.set_reduced_motion(true)
  tab.click("Let summer come")
  expect text_of(tab, "#report h2") == "Summer 1973" and not tab.is_visible("Skip")
}

// All that each screen shows.
fn tour(tab: test_tabs.BrowserTab) -> List<Text> {
  ["Island", "Register", "Logbook", "Guide"].map(name => {
    tab.click(css("[role=tab]", text: name))
    text_of(tab, ".page > header, main, [aria-current=true]")
  })
}

test "a tab that hears of a new island shows just what it would after a reload" {
  set_time_limit(120s)
  tab = open_game(warden.played_in_calm(1, 18))
  tab.click("Stay on as warden")
  tab.click("Register")
  tab.click(css(".fan circle:last-of-type"))
  tab.click(css("[role=tab]", text: "Island"))
  tab.click("Let summer come")

  store_game(tab, warden.played(2, each(0, 1, 7)))
  shown = tour(tab)
  tab.reload()
  expect shown == tour(tab)
}

test "a double click passes one summer, even with no show to wait for" {
  tab = open_game(Game(1))
  tab.set_reduced_motion(true)
  tab.double_click("Let summer come")
  expect saved_game(tab).year() == 1974
}

test "a double click on any button that changes the game does what one click does" {
  set_time_limit(120s)
  state = warden.played_in_calm(1, 15)
  tab = open_game(state)
  tab.set_reduced_motion(each(false, true))
  for (screen_name, button) in [
    ("Island", "Busy"),
    ("Island", "Take in all the decoys"),
    ("Island", "Let summer come"),
    ("Guide", "Start a new island"),
  ] {
    [once, twice] = [false, true].map(is_double => {
      reopen(tab, state)
      tab.click(css("[role=tab]", text: screen_name))
      if is_double { tab.double_click(button) } else { tab.click(button) }
      tab.stored(:local, "puffins")
    })[..] else panic("there should be two")

    expect once == twice
  }
}
