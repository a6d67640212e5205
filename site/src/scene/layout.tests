import ../player { goes_through }

test "a line between two squares ends in the second, and goes by edges" (from: Spot, to: Spot) {
  path = [from] + squares_entered(center(from), center(to))
  expect path.last() == to
  for i in 1..path.size { expect path[i - 1].sides().has(path[i]) }
}

// Some of these are off the chart, and many are right on an edge or a corner.
type Across = Int where -8 <= it <= 72
type Down = Int where -8 <= it <= 48

fn in_quarters(place: (Across, Down)) -> Point {
  (across, down) = place
  corner(0, 0).moved(F64(across) * square_width / 4.0, F64(down) * square_depth / 4.0)
}

test "a line enters just the squares that it goes through" (a: (Across, Down), b: (Across, Down)) {
  (from, to) = (in_quarters(a), in_quarters(b))
  entered = squares_entered(from, to)
  for spot in entered { expect goes_through(from, to, spot, 2.0) }
  for spot in island.spots.filter(spot => spot != spot_under(from)) {
    expect entered.has(spot) or not goes_through(from, to, spot, -2.0)
  }
}
