import test_tabs { css, open_tab, wait }

test "the page opens on a green island in a blue sea" with test_tabs {
  tab = open_tab("/")
  wait(100ms)
  box = tab.bounding_box(css("#island"))
  turf = tab.color_at(css("#island"), box.width * 0.4, box.height * 0.6)
  water = tab.color_at(css("#island"), box.width * 0.98, box.height * 0.98)
  expect turf.g > turf.r > turf.b
  expect water.b > water.g > water.r
}
