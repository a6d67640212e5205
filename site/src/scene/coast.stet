// Turns the chart's squares into ragged outlines.
import ../rules/island { Terrain, spot_at, spots }
import ./layout { Point, corner, jitter }

pub type Outline = List<(F64, F64)>

pub const shore: Outline = outline(terrain => terrain != :sea, 5.0)
pub const grass: Outline = outline(terrain => terrain is :turf | :boulders | :lighthouse, 3.0)

pub fn lowered(line: [(F64, F64)], drop: F64) -> Outline { line.map(((x, y)) => (x, y + drop)) }

// Takes two points on each edge, pulls each toward its neighbors to round off the grid's corners,
// and then knocks it a little out of line.
fn outline(is_inside: fn(Terrain) -> Bool, roughness: F64) -> Outline {
  edges = boundary(is_inside)
  var line = List<Point>(), from = edges.keys()[0]
  for _ in 0..edges.size {
    to = edges.get(from) else panic("an outline has a gap")
    for part in [0.28, 0.72] {
      point = corner(from.0, from.1).toward(corner(to.0, to.1), part)
      line.push(point)
    }

    from = to
  }

  List.filled_by(line.size, i => {
    between = line[(i + line.size - 2) % line.size].toward(line[(i + 2) % line.size], 0.5)
    Point { x, y } = line[i].toward(between, 0.4)
    (x + jitter(i, 0, roughness), y + jitter(i, 1, roughness))
  })
}

// Leads clockwise from each corner on a region's boundary to the next.
fn boundary(is_inside: fn(Terrain) -> Bool) -> Map<(Int, Int), (Int, Int)> {
  var edges = Map<(Int, Int), (Int, Int)>()
  for spot in spots.filter(spot => is_inside(spot.terrain())) {
    (x, y) = (Int(spot.column), Int(spot.row))
    corners = [(x, y), (x + 1, y), (x + 1, y + 1), (x, y + 1)]
    for side, beyond in [
      spot_at(x, y - 1),
      spot_at(x + 1, y),
      spot_at(x, y + 1),
      spot_at(x - 1, y),
    ] {
      if not is_inside(beyond?.terrain() else :sea) {
        edges[corners[side]] = corners[(side + 1) % 4]
      }
    }
  }

  edges
}

test "each outline is one loop, which passes no corner twice" {
  line = each(shore, grass)
  expect line.size > 80
  for i in 1..line.size {
    expect line[..i].all(((x, y)) => (x - line[i].0).hypot(y - line[i].1) > 1.0)
  }
}
