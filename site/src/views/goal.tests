import test_tabs { css }
import ../player { hold, open_game, pass_summer, saved_game, text_of, use }
import ../rules/warden

with test_tabs

test "three summers without decoys win the game, which can then go on" {
  set_time_limit(120s)
  tab = open_game(warden.played_in_calm(1, 15))
  expect text_of(tab, "#goal b") == "25 / 25|22 / 15|0 / 3"
  tab.click("Take in all the decoys")
  expect saved_game(tab).grounds.count(:decoy) == 0
  use(tab, "Burrow", "J7 J8 K6 L6 K8 L7")
  for _ in 0..2 { pass_summer(tab) }
  expect text_of(tab, "#goal b").ends_with("|2 / 3") and not tab.is_visible("The puffins are back")

  pass_summer(tab)
  expect tab.is_visible("The puffins are back")
    and tab.has_text(css("dialog"), "It took you 18 years.")
  state = saved_game(tab)
  fledged =
    state.summers.flat_map(past => past.broods.values()).filter(brood => brood.fate == :fledged)
  relocated = fledged.count(brood => brood.parents is none)
  visitors = state.summers.sum(past => past.donations) / 4
  expect text_of(tab, "dialog dd")
    == "{text_of(tab, "#pairs")}|{relocated}|{fledged.size - relocated}|{visitors.with_commas()}"

  tab.click("Stay on as warden")
  pass_summer(tab)
  expect tab.is_visible("Self-sustaining since 1990")
  census = saved_game(tab).summers[18].census
  expect text_of(tab, "#goal b") == "{census.pairs} / 25|{census.natives} / 15|4 / 3"
  tab.reload()
  expect tab.is_visible("Self-sustaining since 1990") and not tab.is_visible("The puffins are back")
}

test "a single decoy keeps the count at zero" {
  tab = open_game(warden.played_in_calm(1, 16))
  expect text_of(tab, "#goal b").ends_with("|1 / 3")
  use(tab, "Decoy", "A6")
  pass_summer(tab)
  expect text_of(tab, "#goal b").ends_with("|0 / 3")
}

test "the ending stays up after Escape skips the winning summer, until it's closed" {
  set_time_limit(120s)
  tab = open_game(warden.advised(3, 1993))
  tab.click("Let summer come")
  seconds_held = each(0, 5)
  hold(tab, "escape", seconds_held)
  test_tabs.wait(1s * (5 - seconds_held))
  expect text_of(tab, "#year") == "1994" and tab.is_visible("The puffins are back")

  if each(false, true) { tab.press("escape") } else { tab.click("Stay on as warden") }
  expect not tab.is_visible("The puffins are back")

  tab.click("Let summer come")
  tab.press("escape")
  expect text_of(tab, "#year") == "1995" and tab.count(css("dialog, #caption")) == 0
}

test "a reload brings the ending up again, but only in the spring after the win" {
  set_time_limit(120s)
  tab = open_game(warden.advised(3, 1993))
  pass_summer(tab)
  tab.click("Stay on as warden")
  expect not tab.is_visible("The puffins are back")
  tab.reload()
  expect text_of(tab, "#year") == "1994" and tab.is_visible("The puffins are back")

  tab.click("Stay on as warden")
  pass_summer(tab)
  tab.reload()
  expect not tab.is_visible("The puffins are back")
  expect text_of(tab, "#year, #goal h2") == "1995|Self-sustaining since 1993"
}
