import test_tabs { BrowserTab, css }
import ../player { open_game, store_game, text_of, use }
import ../rules/game { Game }
import ../rules/helpers { dynasty }
import ../rules/names { name_of }
import ../rules/stage { Save }
import ../rules/warden

with test_tabs

fn open_dynasty() -> BrowserTab {
  // A save needs a page of the logbook for each of its years.
  var idle = Game(1)
  while idle.year() < dynasty().year { idle.run_summer() }
  tab = open_game(Save { ..Save(idle), colony: dynasty() }.open())
  tab.click("Register")
  tab
}

test "the register says so while it's empty" {
  tab = open_game(Game(1))
  tab.click("Register")
  expect tab.is_visible("No bands yet")
}

test "the register has a line for each bird" {
  tab = open_dynasty()
  expect tab.count(css("tbody tr")) == 9
  expect text_of(tab, "tbody tr:nth-child(3) td") == "#003|Mabel|Female|Relocated|1973|Ashore|2"
  expect text_of(tab, "tbody tr:nth-child(7) td") == "#007|Nell|Male|Island|1979|At sea|1"
}

test "a family tree can be followed up and down" {
  tab = open_dynasty()
  expect tab.is_visible("4 descendants")
  expect tab.texts(css("[role=treeitem]")).map(row => row.first_bytes(4))
    == ["Bram", "Oska", "Fath", "Thri"]

  tab.click(css("tbody button", text: "Oskar"))
  expect text_of(tab, ".pedigree b") == "Pip|Skerry|Bramble|Mabel|Tuck|Nell|Oskar"
  expect text_of(tab, "#life")
    == "A female, hatched in burrow A1 in 1980. At sea until 1985 at the earliest."

  tab.click("See Tuck")
  expect text_of(tab, "#life")
    == "A male, relocated to burrow H5 in 1973. Came home in 1978. Waiting on the rocks for a mate and a burrow."
  tab.click(css("[role=treeitem][aria-level='1']"))
  expect text_of(tab, "#family h2") == "Nell #007"
}

test "looking at a pair opens their family, and leaves no drag behind" {
  state = warden.played(1, 7)
  (spot, pair) = (state.colony.nests.keys()[0], state.colony.nests.values()[0])
  tab = open_game(state)
  use(tab, "Look", spot.name())
  expect text_of(tab, "#life").ends_with("Nests at {spot.name()} with {name_of(pair.male)}.")

  tab.click(css("[role=tab]", text: "Island"))
  tab.click("Decoy")
  for square in ["K5", "N6"] { player.point_to(tab, square) }
  expect player.saved_game(tab) == state
}

test "on a phone, two taps on a pair open their own family, and a third can open a relative's" {
  set_time_limit(120s)
  tab = player.open_on_touch_screen(warden.advised(1, 1993), 390, 800)
  opened = ["G6", "G4", "J3", "F8", "I4"].map(square => {
    tab.reload()
    tab.tap("Look")
    tab.scroll_by(css("h1"), 0.0, -2000.0)
    for _ in 0..2 { player.tap_square(tab, square) }
    text_of(tab, "#family h2")
  })

  expect opened == ["Hugo #050", "Sunny #066", "Vesta #082", "Thrift 2nd #099", "Marnie #068"]

  parent = ".pedigree > .ancestry > .parents > :first-child > .portrait"
  mother = text_of(tab, "{parent} b")
  tab.tap(css(parent))
  expect text_of(tab, "#family h2").starts_with("{mother} #")
  test_tabs.wait(600ms)
  tab.tap(css(".fan circle[data-tip^='Marnie,']"))
  expect text_of(tab, "#family h2") == "Marnie #068"
}

test "the fan has a dot for each descendant, which leads to that bird" {
  tab = open_dynasty()
  expect tab.count(css(".fan circle.at-sea")) == 4
  tab.click(css(".fan circle[data-tip='Thrift, 1980']"))
  expect text_of(tab, "#family h2") == "Thrift #009"
  expect tab.is_visible("0 descendants") and tab.count(css(".fan")) == 0
}

test "a bird can be found by its band as it's printed" {
  tab = open_dynasty()
  tab.type(css("input[type=search]"), "#007")
  test_tabs.wait(1s)
  expect text_of(tab, "tbody button") == "Nell"
}

test "the register still shows a family after another tab starts a smaller colony" {
  tab = open_dynasty()
  tab.click(css("tbody button", text: "Thrift"))
  store_game(tab, warden.played(2, 1))
  expect tab.count(css("tbody tr")) == 8 and text_of(tab, "#family h2") == "Pip #001"
}
