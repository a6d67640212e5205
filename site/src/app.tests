import test_tabs { css, open_tab, wait }
import ./player
import ./rules/helpers { at }
import ./rules/warden
import ./scene/layout { center }

test "the page opens on a green island in a blue sea" with test_tabs {
  tab = open_tab("/")
  wait(100ms)
  box = tab.bounding_box(css("#island"))
  turf = tab.color_at(css("#island"), box.width * 0.4, box.height * 0.6)
  water = tab.color_at(css("#island"), box.width * 0.98, box.height * 0.98)
  expect turf.g > turf.r > turf.b
  expect water.b > water.g > water.r
}

test "every screen fits a phone or a tablet" with test_tabs {
  set_time_limit(120s)
  tab = player.open_game(warden.played_in_calm(1, 18))
  tab.resize(each(320, 390, 640, 1024), 800)
  expect not tab.overflows_horizontally(css("dialog"))
  tab.click("Stay on as warden")
  for name in ["Register", "Logbook", "Guide", "Island"] {
    tab.click(css("[role=tab]", text: name))
    expect not tab.overflows_horizontally(css("html"))
  }
}

test "the choice of map fits the narrowest phone" with test_tabs {
  tab = open_tab("/")
  tab.resize(320, 640)
  button = tab.bounding_box("Appeal")
  expect button.x + button.width <= 320.0
}

test "the nine tools share one row, on any screen wider than a tablet's" with test_tabs {
  set_time_limit(120s)
  tab = player.open_game(warden.played(1, 0))
  for width in [800, 910, 1024, 1275, 1360, 1366, 1920] {
    tab.resize(width, 900)
    expect tab.bounding_box("Move").y == tab.bounding_box("Look").y
  }
}

test "on a phone, the tools make three even rows of three" with test_tabs {
  set_time_limit(120s)
  tab = player.open_game(warden.played(1, 0))
  for width in [320, 360, 390, 430, 640] {
    tab.resize(width, 800)
    boxes = hand.Tool.all.map(tool => tab.bounding_box(tool.label))
    for i, box in boxes {
      expect box.y == boxes[i / 3 * 3].y and box.x == boxes[i % 3].x
      expect (box.width - boxes[0].width).abs() < 1.0 and box.height >= 44.0
    }
  }
}

test "each column and row is labeled, in line with its squares and in view on a phone"
    with test_tabs {
  set_time_limit(120s)
  tab = player.open_game(warden.played(1, 0))
  tab.resize(each(390, 1280), 800)
  expect tab.texts(css("#columns span")).join("") == "ABCDEFGHIJKLMNOP"
  expect tab.texts(css("#rows span")).join(" ") == "1 2 3 4 5 6 7 8 9 10"

  picture = tab.bounding_box(player.canvas)
  middle = player.on_screen(tab, center(at("O6"))).moved(picture.x, picture.y)
  letter = tab.bounding_box(css("#columns span", text: "O"))
  number = tab.bounding_box(css("#rows span", text: "6"))
  expect (letter.x + letter.width / 2.0 - middle.x).abs() < 1.0
  expect (number.y + number.height / 2.0 - middle.y).abs() < 1.0 and number.x >= 0.0
}

test "on a phone, starting a summer brings the island back into view" with test_tabs {
  tab = player.open_game(warden.played(1, 2))
  tab.resize(390, 640)
  tab.click("Let summer come")
  wait(500ms)
  expect tab.bounding_box(css("#caption")).y >= 0.0
}

test "random play never breaks the page" with test_tabs {
  set_time_limit(120s)
  tab = player.open_game(warden.played(1, each(7, 10)))
  tab.run_random_steps(60)
  expect not tab.is_visible("Your saved island couldn't be read, so this is a new one.")
}
