import ./helpers { at }

test "the chart is a full grid, with its jetty where the code expects it" {
  expect chart.size == rows and chart.all(line => line.size == columns)
  expect spots.filter(spot => spot.terrain() == :jetty) == [jetty]
  expect roosts.map(spot => spot.name()) == ["G1", "N2", "N9"]
}

test "a diagonal step counts as one square" {
  expect at("C4").distance(at("D5")) == 1
  expect at("C4").distance(at("A9")) == 5
}

test "a corner has two sides, and nothing lies beyond the chart" {
  expect at("A1").sides() == [at("A2"), at("B1")]
  expect spot_at(16, 0) is none and spot_at(0, -1) is none
}
