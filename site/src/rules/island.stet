// The island as nature made it: a grid of squares, each with its own kind of ground.
import json { Json }

pub const columns = 16
pub const rows = 10

pub type Column = Int where 0 <= it < columns
pub type Row = Int where 0 <= it < rows

pub data Spot { column: Column, row: Row }
pub Spot is Json

pub table Terrain | label: Str {
  sea             | "Open sea"
  rock            | "Bare rock"
  turf            | "Turf"
  boulders        | "Boulders"
  roost           | "Gull roost"
  lighthouse      | "Lighthouse"
  jetty           | "Jetty"
}

const chart: List<Text> = [
  "~~~~~#G#~~~###~~",
  "~~####..####.G#~",
  "~##L.....o....##",
  "~#.......oo....#",
  "##............o#",
  "#.............##",
  "##....o.....oo#~",
  "~J#...oo......#~",
  "~~##.....##..G#~",
  "~~~#######~####~",
]

table terrain_for(mark: u8) -> Terrain {
  '#'  => :rock
  '.'  => :turf
  'o'  => :boulders
  'G'  => :roost
  'L'  => :lighthouse
  'J'  => :jetty
  else => :sea
}

// Every square, in reading order.
pub const spots: List<Spot> =
  List.filled_by(columns * rows, i => Spot { column: i % columns, row: i / columns })

// A proof can't see into a constant list, so the build works this out.
const is_complete: Bool = lists_every_square(spots)

fn lists_every_square(listed: [Spot]) -> Bool {
  claim if result {
    every spot: Spot { listed.has(spot) }
  }

  for row in 0..rows {
    invariant every spot: Spot {
      if spot.row < row { listed.has(spot) }
    }

    for column in 0..columns {
      if not listed.has(Spot { column, row }) { return false }
    }
  }

  true
}

pub proof fn is_listed(spot: Spot) {
  claim spots.has(spot)

  prove is_complete
  prove lists_every_square(spots)
}

pub const roosts: List<Spot> = spots.filter(spot => spot.terrain() == :roost)
pub const jetty = Spot { column: 1, row: 7 }

// Returns none for a square that's off the chart.
pub fn spot_at(column: Int, row: Int) -> Spot? {
  Spot { column: try Column.of(column), row: try Row.of(row) }
}

pub fn Spot.terrain(self) -> Terrain { terrain_for(chart[@row][@column]) }

// The name that the page uses for a square, such as "C4".
pub fn Spot.name(self) -> Text { "{letter(@column)}{@row + 1}" }

pub fn letter(column: Column) -> Char { Char(u8(65 + column)) }

// Counts squares as a king moves, so all eight neighbors are one away.
pub fn Spot.distance(self, other: Spot) -> Int {
  max((@column - other.column).abs(), (@row - other.row).abs())
}

pub spec fn Spot.touches(self, other: Spot) -> Bool {
  (@column == other.column and (@row - other.row).abs() == 1)
    or (@row == other.row and (@column - other.column).abs() == 1)
}

// The squares that share an edge with this one: west, south, north and east. The order matters,
// since a stretch of boardwalk joins the first that's a walkway, and that decides how the boardwalk
// is drawn and which way the visitors walk.
pub fn Spot.sides(self) -> List<Spot> {
  claim every other: Spot { result.has(other) == @touches(other) }

  [(-1, 0), (0, 1), (0, -1), (1, 0)].filter_map(
    ((across, down)) => spot_at(@column + across, @row + down)
  )
}
