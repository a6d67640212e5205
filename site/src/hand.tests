import random
import test_tabs { BrowserTab, css }
import ./player {
  canvas, color_near, on_screen, open_game, point_to, saved_game, store_game, text_of, use,
}
import ./rules/game { Game }
import ./rules/helpers { at }
import ./rules/island { Spot, spots }
import ./scene/layout { Point, center, corner }

with test_tabs

test "a burrow is dug where it's clicked, paid for, and still there after a reload" {
  tab = open_game(Game(1))
  expect color_near(tab, "F6", 0.0, 0.0).g > 120
  use(tab, "Burrow", "F6")
  tab.reload()
  expect text_of(tab, "#fund") == "$1,450"
  expect color_near(tab, "F6", 0.0, 0.0).g < 40
}

test "a refused play is explained and costs nothing, and a mistake is refunded" {
  tab = open_game(Game(1))
  use(tab, "Chick", "F6")
  expect tab.is_visible("A chick needs a burrow. Dig one first.")
  use(tab, "Decoy", "F6 F6")
  expect tab.is_visible("There's something here already.")
  expect text_of(tab, "#fund") == "$1,460"
  use(tab, "Take away", "F6")
  expect text_of(tab, "#fund") == "$1,500"
}

test "a refusal shows once however often it's earned, and again once it has gone" {
  set_time_limit(120s)
  tab = open_game(Game(1))
  refusals = css("[data-kind=warning]")
  use(tab, "Burrow", "A5 A5 A1 A6 A1")
  expect tab.count(refusals) == 2
  test_tabs.wait(4s)
  expect tab.count(refusals) == 0

  // A toast stays for as long as it's pointed at.
  use(tab, "Chick", "G6")
  tab.hover(refusals)
  test_tabs.wait(4s)
  tab.focus(canvas)
  for _ in 0..3 { tab.press("enter") }
  expect tab.count(refusals) == 1

  tab.click("Dismiss")
  expect tab.count(refusals) == 0
  use(tab, "Chick", "G6")
  expect tab.count(refusals) == 1
}

test "a fast drag lays an unbroken boardwalk, and stops when the button is let go" {
  tab = open_game(Game(1))
  tab.click("Boardwalk")
  point_to(tab, "C8")
  tab.pointer_down()
  point_to(tab, "F8")
  tab.pointer_up()
  point_to(tab, "F6")
  expect saved_game(tab).grounds.all(:boardwalk) == ["C8", "D8", "E8", "F8"].map(name => at(name))
  expect text_of(tab, "#fund") == "$1,380"
}

test "a stretch of boardwalk can be taken out of a ring, and a refusal gives the true reason" {
  set_time_limit(120s)
  cuts_off = "That would cut off the rest of the boardwalk. Start from its far end."
  tab = open_game(Game(1))
  use(tab, "Boardwalk", "C8 D8 D7 C7")
  use(tab, "Take away", "C8")
  expect tab.is_visible(cuts_off) and text_of(tab, "#fund") == "$1,380"
  use(tab, "Move", "D8 E8")
  expect tab.is_visible("A boardwalk has to join the jetty or another boardwalk, edge to edge.")

  use(tab, "Take away", "D8")
  expect text_of(tab, "#fund") == "$1,410"
  tab.reload()
  expect text_of(tab, "#fund") == "$1,410" and not tab.is_visible(cuts_off)
  use(tab, "Take away", "C7")
  expect tab.is_visible(cuts_off)
  expect saved_game(tab).grounds.all(:boardwalk) == helpers.squares("C7 D7 C8")
}

test "key 8 builds walls along a drag, and key 7 still takes them back" {
  tab = open_game(Game(1))
  tab.focus(canvas)
  tab.press("8")
  drag(tab, center(at("D5")), center(at("D7")))
  expect saved_game(tab).grounds.all(:wall) == ["D5", "D6", "D7"].map(name => at(name))
  expect text_of(tab, "#fund") == "$1,050"
  stone = color_near(tab, "D6", 19.0, 0.0)
  expect stone.b > stone.r

  tab.press("7")
  tab.press("enter")
  expect text_of(tab, "#fund") == "$1,200"
}

test "a fast, slanting drag takes away what's under it, and not what's off to one side" {
  var state = Game(1)
  for name in ["H4", "H6"] { state.play(:build(:scarecrow), at(name)) }
  state.run_summer()
  tab = open_game(state)
  tab.click("Take away")
  point_to(tab, "D4")
  tab.pointer_down()
  point_to(tab, "L8")
  tab.pointer_up()
  expect saved_game(tab).grounds.all(:scarecrow) == [at("H4")]
}

fn drag(tab: BrowserTab, from: Point, to: Point) {
  (start, end) = (on_screen(tab, from), on_screen(tab, to))
  tab.point_at(canvas, start.x, start.y)
  tab.pointer_down()
  tab.point_at(canvas, end.x, end.y)
  tab.pointer_up()
}

test "any straight drag builds on just the squares that it goes through" {
  set_time_limit(120s)
  var rng = random.new(1)
  tab = open_game(Game(1))
  tab.click("Decoy")
  for _ in 0..24 {
    [from, to] = List.filled_by(2, _ => Point {
      x: 20.0 + rng.float() * (layout.width - 40.0),
      y: 20.0 + rng.float() * (layout.height - 40.0),
    })[..] else panic("there should be two")

    store_game(tab, Game(1))
    drag(tab, from, to)
    built = saved_game(tab).grounds.all(:decoy)

    // A pointer's place is rounded to a pixel, so a graze of the very corner may go either way.
    for spot in spots.filter(spot => Game(1).objection(:build(:decoy), spot) is none) {
      expect player.goes_through(from, to, spot, 2.0) or not built.has(spot)
      expect built.has(spot) or not player.goes_through(from, to, spot, -2.0)
    }
  }
}

// Holds the button down on F6 while something happens, and lets go a pixel from the same place in
// the window, as a hand does.
fn click_during(tab: BrowserTab, upset: fn()) {
  (before, point) = (tab.bounding_box(canvas), on_screen(tab, center(at("F6"))))
  tab.point_at(canvas, point.x, point.y)
  tab.pointer_down()
  upset()
  after = tab.bounding_box(canvas)
  tab.point_at(canvas, point.x + before.x - after.x + 1.0, point.y + before.y - after.y)
  tab.pointer_up()
}

test "the first click after a damaged save digs one burrow, though the warning above it goes" {
  tab = open_game(Game(1))
  tab.store(:local, "puffins", `{"seed":`)
  click_during(tab, () => {})
  expect saved_game(tab).grounds.all(:burrow) == [at("F6")]
}

type Upset = scrolling | widening | narrowing

test "a click is one play, whatever shifts the island under the pointer" {
  set_time_limit(120s)
  tab = open_game(Game(1))
  tab.resize(1280, 640)
  before = tab.bounding_box(canvas)
  match each(Upset.scrolling, Upset.widening, Upset.narrowing) {
    :scrolling => click_during(tab, () => tab.scroll_by(canvas, 0.0, 60.0))
    :widening => click_during(tab, () => tab.resize(1500, 640))
    :narrowing => click_during(tab, () => tab.resize(700, 640))
  }

  expect tab.bounding_box(canvas) != before
  expect saved_game(tab).grounds.all(:burrow) == [at("F6")]
}

test "spending money doesn't shift the island, at widths where the header only just fits" {
  set_time_limit(120s)
  var poorer = Game(1)
  for name in ["D4", "E4", "F4", "G4"] { poorer.play(:build(:scarecrow), at(name)) }
  tab = open_game(Game(1))
  for width in 760..=880 by 10 {
    tab.resize(width, 800)
    [with_1500, with_900] = [Game(1), poorer].map(state => {
      store_game(tab, state)
      tab.bounding_box(canvas)
    })[..] else panic("there should be two")

    expect with_900 == with_1500
  }
}

test "changing tools ends a drag" {
  tab = open_game(Game(1))
  point_to(tab, "E5")
  tab.pointer_down()
  tab.press("6")
  point_to(tab, "H5")
  tab.pointer_up()
  expect text_of(tab, "#fund") == "$1,450"
}

test "the keyboard alone can dig a burrow and put a chick in it" {
  tab = open_game(Game(1))
  tab.focus(canvas)
  for key in ["left", "left", "enter", "3", "enter"] { tab.press(key) }
  expect saved_game(tab).fostered.has(at("F6"))
  expect tab.is_visible("$80 · 9 left")
}

// Whether all of a square is inside both the island's frame and a window of this height.
fn is_in_view(tab: BrowserTab, spot: Spot, window_height: Int) -> Bool {
  (picture, frame) = (tab.bounding_box(canvas), tab.bounding_box(css(".viewport")))
  near = on_screen(tab, corner(spot.column, spot.row)).moved(picture.x, picture.y)
  far = on_screen(tab, corner(spot.column + 1, spot.row + 1)).moved(picture.x, picture.y)
  frame.x <= near.x
    and far.x <= frame.x + frame.width
    and 0.0 <= near.y
    and far.y <= F64(window_height)
}

test "in a narrow window, the keyboard can see the east end of the island" {
  tab = open_game(Game(1))
  tab.resize(390, 800)
  tab.focus(canvas)
  for _ in 0..9 { tab.press("right") }
  expect text_of(tab, "#inspector small") == "O6" and is_in_view(tab, at("O6"), 800)
}

test "a resting mouse doesn't take the cursor back as the keys scroll the island" {
  tab = open_game(Game(1))
  tab.resize(390, 800)
  point_to(tab, "G6")
  tab.focus(canvas)
  for _ in 0..8 {
    tab.press("right")
    test_tabs.wait(250ms)
  }

  expect text_of(tab, "#inspector small") == "O6"
}

test "wherever the keys take the cursor, it's in view" {
  set_time_limit(120s)
  (width, height) = each((320, 256), (390, 800), (1280, 320))
  tab = open_game(Game(1))
  tab.resize(width, height)
  tab.focus(canvas)
  for (key, presses) in [("left", 7), ("up", 5), ("right", 15), ("down", 9), ("left", 15)] {
    for _ in 0..presses {
      tab.press(key)
      expect is_in_view(tab, at(text_of(tab, "#inspector small")), height)
    }
  }
}

test "a tap builds once, as the finger lifts" {
  tab = open_game(Game(1))
  player.put_finger_on(tab, "F6")
  expect text_of(tab, "#fund") == "$1,500"
  tab.finger_up()
  expect text_of(tab, "#fund") == "$1,450"
}

test "two tabs share one island and one fund" {
  set_time_limit(120s)
  (first, second) = (open_game(Game(1)), open_game(Game(1)))
  use(first, "Burrow", "F6")
  use(second, "Burrow", "F6 G6")
  use(first, "Chick", "G6")
  expect text_of(first, "#fund") == "$1,320" and text_of(second, "#fund") == "$1,320"
}

test "the game goes on when the browser has no room to save it" {
  tab = open_game(Game(1))
  tab.set_storage_full(true)
  use(tab, "Burrow", "F6 G6")
  expect text_of(tab, "#fund") == "$1,400"
}
