// Where things are in the picture. It's always drawn at this size, and then scaled to fit.
import ../rules/island { Spot, spot_at }

pub const width = 1120.0
pub const height = 700.0
pub const horizon = 104.0

// Squares are wider than they're deep, as if seen from a mast.
pub const square_width = 60.0
pub const square_depth = 46.0

const grid_left = 84.0
const grid_top = 178.0

pub data Point { x: F64, y: F64 }

pub fn Point.moved(self, right: F64, down: F64) -> Point { Point { x: @x + right, y: @y + down } }

pub fn Point.toward(self, other: Point, part: F64) -> Point {
  @moved((other.x - @x) * part, (other.y - @y) * part)
}

pub fn corner(column: Int, row: Int) -> Point {
  Point { x: grid_left + F64(column) * square_width, y: grid_top + F64(row) * square_depth }
}

pub fn center(spot: Spot) -> Point {
  corner(spot.column, spot.row).moved(square_width / 2.0, square_depth / 2.0)
}

pub fn spot_under(point: Point) -> Spot? {
  column = try ((point.x - grid_left) / square_width).floor().to_int()
  row = try ((point.y - grid_top) / square_depth).floor().to_int()
  spot_at(column, row)
}

// A number from 0 to 1 that looks random, but is the same in every frame.
pub fn scatter(thing: Int, aspect: Int) -> F64 {
  ((F64(thing) * 12.9898 + F64(aspect) * 78.233).sin_full_range() * 43758.5453).floor_mod(1.0)
}

// The same, from -reach to reach.
pub fn jitter(thing: Int, aspect: Int, reach: F64) -> F64 {
  (scatter(thing, aspect) * 2.0 - 1.0) * reach
}

// Tells squares apart for `scatter`.
pub fn number_of(spot: Spot) -> Int { spot.row * island.columns + spot.column }

expect island.spots.all(spot => spot_under(center(spot)) == spot)
expect spot_under(corner(0, 0).moved(-1.0, 5.0)) is none
