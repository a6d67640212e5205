import test_tabs { css, wait }
import ./player {
  canvas, hold, open_game, open_on_touch_screen, point_to, reopen, tap_square, text_of,
}
import ./rules/game { Game }
import ./rules/names { band_text }
import ./rules/warden

with test_tabs

test "the ending stays up, however the winning summer is brought to its end" {
  set_time_limit(120s)
  eve = warden.advised(3, 1993)
  tab = open_game(eve)
  var missed = List<Text>()
  for way in ["click", "double click", "tap", "no focus", "escape", "enter", "space"] {
    reopen(tab, eve)
    tab.click("Let summer come")
    wait(1s)
    match way {
      "click" => tab.click("Skip")
      "double click" => tab.double_click("Skip")
      "tap" => tab.tap("Skip")
      "no focus" => {
        tab.click(css("h1"))
        hold(tab, "escape", 2)
      }
      key => {
        tab.focus("Skip")
        hold(tab, key, 2)
      }
    }

    if not tab.is_visible("The puffins are back") { missed.push(way) }
  }

  expect missed == []
}

test "a key that's held until the show ends by itself leaves the ending up" {
  set_time_limit(120s)
  tab = open_game(warden.advised(3, 1993))
  tab.click("Let summer come")
  hold(tab, each("enter", "space"), 18)
  expect text_of(tab, "#year") == "1994" and tab.is_visible("The puffins are back")
}

test "a held Escape, Enter or Space does what one press does, on each kind of control" {
  set_time_limit(120s)
  (eve, key) = (warden.advised(3, 1993), each("escape", "enter", "space"))
  tab = open_game(eve)
  tab.set_reduced_motion(true)
  var differing = List<Text>()
  for (first, square, control) in [
    ("Take away", "", canvas),
    ("Look", "G7", canvas),
    ("Move", "C8", canvas),
    ("Busy", "", "Let summer come"),
    ("Let summer come", "", "Stay on as warden"),
    ("Guide", "", "Start a new island"),
  ] {
    [once, held] = [0, 1].map(seconds => {
      reopen(tab, eve)
      tab.click(first)
      if square != "" { point_to(tab, square) }
      tab.focus(control)
      hold(tab, key, seconds)
      wait(250ms)
      (tab.screen(), tab.stored(:local, "puffins"), tab.bounding_box(css("main")))
    })[..] else panic("there should be two")

    if held != once { differing.push(first) }
  }

  expect differing == []
}

test "a held arrow goes on moving the cursor, and a held Space goes on scrolling" {
  tab = open_game(Game(1))
  tab.resize(390, 400)
  tab.focus(canvas)
  hold(tab, "right", 3)
  expect text_of(tab, "#inspector small") == "J6"

  tab.click("Guide")
  tab.click(css("h1"))
  hold(tab, "space", 2)
  expect tab.bounding_box(css("h1")).y < -600.0
}

test "a finger opens each pair's own family, and leaves the focus there, at any size of screen" {
  set_time_limit(120s)
  state = warden.advised(1, 1987)
  (width, height) = each((390, 800), (320, 640), (844, 390), (1100, 800))
  tab = open_on_touch_screen(state, width, height)
  tab.set_frame_rate(1)
  tab.tap("Look")
  var astray = List<Text>()
  for spot, pair in state.colony.nests {
    tab.tap(css("[role=tab]", text: "Island"))
    for _ in 0..2 { tap_square(tab, spot.name()) }
    if text_of(tab, "#family h2 small") != band_text(pair.female)
        or not tab.is_focused(css("#family")) {
      astray.push(spot.name())
    }
  }

  expect astray == []
}

test "a tap doesn't dismiss the refusal that appears under the finger" {
  tab = open_on_touch_screen(Game(1), 640, 380)
  tab.tap("Chick")
  tab.tap(css("h1"))
  tap_square(tab, "G4")
  (button, picture) = (tab.bounding_box("OK"), tab.bounding_box(canvas))
  wait(4s)
  expect not tab.is_visible("OK")

  tab.finger_down(
    canvas,
    button.x + button.width / 2.0 - picture.x,
    button.y + button.height / 2.0 - picture.y,
  )
  tab.finger_up()
  wait(1s)
  expect tab.is_visible("A chick needs a burrow. Dig one first.")
  tab.tap("OK")
  wait(1s)
  expect not tab.is_visible("OK")
}
