// Where things are in the picture. It's always drawn at this size, and then scaled to fit.
import ../rules/island { Spot, spot_at }

pub const width = 1120.0
pub const height = 700.0
pub const horizon = 104.0

// Squares are wider than they're deep, as if seen from a mast.
pub const square_width = 60.0
pub const square_depth = 46.0

const grid_left = 84.0
const grid_top = 178.0

pub data Point { x: F64, y: F64 }

pub fn Point.moved(self, right: F64, down: F64) -> Point { Point { x: @x + right, y: @y + down } }

pub fn Point.toward(self, other: Point, part: F64) -> Point {
  @moved((other.x - @x) * part, (other.y - @y) * part)
}

pub fn corner(column: Int, row: Int) -> Point {
  Point { x: grid_left + F64(column) * square_width, y: grid_top + F64(row) * square_depth }
}

pub fn center(spot: Spot) -> Point {
  corner(spot.column, spot.row).moved(square_width / 2.0, square_depth / 2.0)
}

// The same point, measured in squares from the chart's top left corner.
fn on_grid(point: Point) -> Point {
  Point { x: (point.x - grid_left) / square_width, y: (point.y - grid_top) / square_depth }
}

pub fn spot_under(point: Point) -> Spot? {
  Point { x, y } = on_grid(point)
  spot_at(try x.floor().to_int(), try y.floor().to_int())
}

// The squares that a straight line goes into, in order. It always goes from one to the next by an
// edge, even at a corner, so that a boardwalk can follow it.
pub fn squares_entered(from: Point, to: Point) -> List<Spot> {
  (start, end) = (on_grid(from), on_grid(to))
  var column = whole(start.x), row = whole(start.y), entered = List<Spot>()
  for _ in 0..(whole(end.x) - column).abs() + (whole(end.y) - row).abs() {
    if way_out(column, start.x, end.x) < way_out(row, start.y, end.y) {
      column += if end.x > start.x { 1 } else { -1 }
    } else {
      row += if end.y > start.y { 1 } else { -1 }
    }

    if spot_at(column, row) is some(spot) { entered.push(spot) }
  }

  entered
}

fn whole(squares: F64) -> Int { squares.floor().to_int() else panic("a point isn't finite") }

// How far along a line, from 0 to 1, it leaves a column or a row. It's more if it ends there.
fn way_out(strip: Int, start: F64, end: F64) -> F64 {
  if strip == whole(end) { return 2.0 }
  edge = F64(if end > start { strip + 1 } else { strip })
  (edge - start) / (end - start)
}

// A number from 0 to 1 that looks random, but is the same in every frame.
pub fn scatter(thing: Int, aspect: Int) -> F64 {
  ((F64(thing) * 12.9898 + F64(aspect) * 78.233).sin_full_range() * 43758.5453).floor_mod(1.0)
}

// The same, from -reach to reach.
pub fn jitter(thing: Int, aspect: Int, reach: F64) -> F64 {
  (scatter(thing, aspect) * 2.0 - 1.0) * reach
}

// Tells squares apart for `scatter`.
pub fn number_of(spot: Spot) -> Int { spot.row * island.columns + spot.column }

expect island.spots.all(spot => spot_under(center(spot)) == spot)
expect spot_under(corner(0, 0).moved(-1.0, 5.0)) is none
