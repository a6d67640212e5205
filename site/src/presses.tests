import json
import test_tabs { BrowserTab, css, wait }
import ./player { canvas, open_game, point_to, text_of }
import ./rules/game { Game }
import ./rules/warden

with test_tabs

fn hold(tab: BrowserTab, key: Str, seconds: Int) {
  tab.key_down(key)
  for _ in 0..seconds {
    wait(1s)
    tab.key_repeat(key)
  }

  tab.key_up(key)
}

fn reopen(tab: BrowserTab, state: Game) {
  tab.store(:local, "puffins", json.encode(state))
  tab.reload()
}

test "the ending stays up, however the winning summer is brought to its end" {
  set_time_limit(120s)
  eve = warden.advised(3, 1993)
  tab = open_game(eve)
  var missed = List<Text>()
  for way in ["click", "double click", "tap", "no focus", "escape", "enter", "space"] {
    reopen(tab, eve)
    tab.click("Let summer come")
    wait(1s)
    match way {
      "click" => tab.click("Skip")
      "double click" => tab.double_click("Skip")
      "tap" => tab.tap("Skip")
      "no focus" => {
        tab.click(css("h1"))
        hold(tab, "escape", 2)
      }
      key => {
        tab.focus("Skip")
        hold(tab, key, 2)
      }
    }

    if not tab.is_visible("The puffins are back") { missed.push(way) }
  }

  expect missed == []
}

test "a key that's held until the show ends by itself leaves the ending up" {
  set_time_limit(120s)
  tab = open_game(warden.advised(3, 1993))
  tab.click("Let summer come")
  hold(tab, each("enter", "space"), 18)
  expect text_of(tab, "#year") == "1994" and tab.is_visible("The puffins are back")
}

test "a held Escape, Enter or Space does what one press does, on each kind of control" {
  set_time_limit(120s)
  (eve, key) = (warden.advised(3, 1993), each("escape", "enter", "space"))
  tab = open_game(eve)
  tab.set_reduced_motion(true)
  var differing = List<Text>()
  for (first, square, control) in [
    ("Take away", "", canvas),
    ("Look", "G7", canvas),
    ("Move", "C8", canvas),
    ("Busy", "", "Let summer come"),
    ("Let summer come", "", "Stay on as warden"),
    ("Guide", "", "Start a new island"),
  ] {
    [once, held] = [0, 1].map(seconds => {
      reopen(tab, eve)
      tab.click(first)
      if square != "" { point_to(tab, square) }
      tab.focus(control)
      hold(tab, key, seconds)
      wait(250ms)
      (tab.screen(), tab.stored(:local, "puffins"), tab.bounding_box(css("main")))
    })[..] else panic("there should be two")

    if held != once { differing.push(first) }
  }

  expect differing == []
}

test "a held arrow goes on moving the cursor, and a held Space goes on scrolling" {
  tab = open_game(Game(1))
  tab.resize(390, 400)
  tab.focus(canvas)
  hold(tab, "right", 3)
  expect text_of(tab, "#inspector small") == "J6"

  tab.click("Guide")
  tab.click(css("h1"))
  hold(tab, "space", 2)
  expect tab.bounding_box(css("h1")).y < -600.0
}
