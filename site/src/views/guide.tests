import test_tabs { css, open_tab }

test "the guide explains storms and walls" with test_tabs {
  tab = open_tab("/")
  tab.click("Guide")
  expect tab.has_text(css(".guide"), "From 1983, a storm comes every two or three years")
  expect tab.has_text(css(".guide"), "a wall stands up to 3 squares straight upwind")
}

test "the guide explains the Move tool" with test_tabs {
  tab = open_tab("/")
  tab.click("Guide")
  expect tab.has_text(css(".guide"), "That costs $10 however far")
  expect tab.has_text(css(".guide"), "Keys 1 to 9 choose a tool.")
}

test "each of the guide's drawings is shown in its own frame" with test_tabs {
  tab = open_tab("/")
  tab.click("Guide")
  for (topic, drawing) in [(1, sprites.puffling), (2, sprites.decoy), (7, sprites.wall)] {
    expect tab.attribute(css(".guide section:nth-child({topic}) svg"), "viewBox") == drawing.frame
  }
}
