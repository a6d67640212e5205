import ../rules/helpers { all_home, founders }

test "a bird's latest news says when it was last seen, or how late it is" {
  var home = all_home(), late = founders(1979)
  home.end_year(Map())
  home.lose(1)
  late.lose(2)
  expect latest_news(home, home.birds[0]) == "Last seen in 1978."
  expect latest_news(late, late.birds[0]) == "Overdue since 1978."
  expect latest_news(late, late.birds[1]) == "Never seen again."
}
