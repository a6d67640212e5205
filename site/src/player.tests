// What a player does, for the page's tests.
import json
import test_tabs { BrowserTab, css, open_tab, wait }
import ./rules/game { Game }
import ./rules/helpers { at }
import ./rules/island { Spot }
import ./scene/layout { Point, center, corner }

pub const canvas = css("#island")

// Opens the page on a saved game. Frames are few, since they're most of what a test costs.
pub fn open_game(state: Game) -> BrowserTab {
  tab = open_tab("/")
  tab.set_frame_rate(4)
  store_game(tab, state)
  tab
}

pub fn open_on_touch_screen(state: Game, width: Int, height: Int) -> BrowserTab {
  tab = test_tabs.open_blank_tab()
  tab.add_touch_screen()
  tab.resize(width, height)
  tab.set_frame_rate(4)
  store_game(tab, state)
  tab.visit("/")
  tab
}

// Replaces the saved game, as another tab would.
pub fn store_game(tab: BrowserTab, state: Game) { tab.store(:local, "puffins", json.encode(state)) }

pub fn reopen(tab: BrowserTab, state: Game) {
  store_game(tab, state)
  tab.reload()
}

pub fn saved_game(tab: BrowserTab) -> Game {
  json.try_decode<Game>(tab.stored(:local, "puffins") else "") else panic("no game is saved")
}

pub fn on_screen(tab: BrowserTab, point: Point) -> Point {
  scale = tab.bounding_box(canvas).width / layout.width
  Point { x: point.x * scale, y: point.y * scale }
}

pub fn point_to(tab: BrowserTab, square: Str) {
  Point { x, y } = on_screen(tab, center(at(square)))
  tab.point_at(canvas, x, y)
}

pub fn put_finger_on(tab: BrowserTab, square: Str) {
  Point { x, y } = on_screen(tab, center(at(square)))
  tab.finger_down(canvas, x, y)
}

// The usual pause is long enough that the next tap doesn't make this a double one.
pub fn tap_square(tab: BrowserTab, square: Str, pause: Duration = 600ms) {
  put_finger_on(tab, square)
  tab.finger_up()
  wait(pause)
}

pub fn swipe(tab: BrowserTab, from: Str, to: Str) {
  put_finger_on(tab, from)
  Point { x, y } = on_screen(tab, center(at(to)))
  tab.finger_move(canvas, x, y)
  tab.finger_up()
}

// Holds a key down, and has it repeat once a second.
pub fn hold(tab: BrowserTab, key: Str, seconds: Int) {
  tab.key_down(key)
  for _ in 0..seconds {
    wait(1s)
    tab.key_repeat(key)
  }

  tab.key_up(key)
}

// Whether a straight line goes through a square that has been grown by `margin` on every side.
pub fn goes_through(from: Point, to: Point, spot: Spot, margin: F64) -> Bool {
  (near, far) = (corner(spot.column, spot.row), corner(spot.column + 1, spot.row + 1))
  for step in 0..=1000 {
    Point { x, y } = from.toward(to, F64(step) / 1000.0)
    if near.x - margin < x < far.x + margin and near.y - margin < y < far.y + margin { return true }
  }

  false
}

// Takes a tool, and clicks some squares, as in "F6 G6".
pub fn use(tab: BrowserTab, tool: Str, squares: Str) {
  tab.click(tool)
  for square in squares.words() {
    point_to(tab, square)
    tab.pointer_down()
    tab.pointer_up()
  }
}

// Lets summer come, and skips the show.
pub fn pass_summer(tab: BrowserTab) {
  tab.click("Let summer come")
  tab.click("Skip")
}

pub fn text_of(tab: BrowserTab, selector: Str) -> Text { tab.texts(css(selector)).join("|") }

// The color of the picture, at some distance from the middle of a square.
pub fn color_near(tab: BrowserTab, square: Str, right: F64, down: F64) -> test_tabs.TestColor {
  wait(250ms)
  color_at(tab, center(at(square)).moved(right, down))
}

pub fn color_at(tab: BrowserTab, point: Point) -> test_tabs.TestColor {
  Point { x, y } = on_screen(tab, point)
  tab.color_at(canvas, x, y)
}

// Each of these reads one pixel of a badge, where `marks.paint_badges` puts it.
pub fn has_red_warning(tab: BrowserTab, square: Str) -> Bool {
  color = color_near(tab, square, -6.0, -16.0)
  color.r > 150 and color.g < 60
}

pub fn has_tick(tab: BrowserTab, square: Str) -> Bool {
  color_near(tab, square, 15.0, -17.0).r < 60
}

pub fn has_storm_mark(tab: BrowserTab, square: Str) -> Bool {
  color = color_near(tab, square, -6.0, 10.0)
  color.b > 130 and color.g < 80
}
