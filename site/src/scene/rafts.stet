// The young birds at sea. Each year's chicks float together, and drift along as their time nears.
import ../rules/colony { Colony, years_at_sea }
import ./brush { Brush }
import ./layout { Point, jitter }
import ./sprites

const most_drawn = 12

data Raft { middle: Point, year: Int, count: Int, label: Text }

pub fn position(years_to_go: Int) -> Point {
  Point { x: 420.0 + F64(years_to_go) * 155.0, y: 142.0 }
}

fn rafts(colony: Colony) -> List<Raft> {
  all = List.filled_by(years_at_sea, years_to_go => {
    year = colony.year + years_to_go
    (count, when) = (colony.due_in(year), if years_to_go == 0 { "now" } else { "in {year}" })
    Raft { middle: position(years_to_go), year, count, label: "{count} due {when}" }
  })

  all.filter(raft => raft.count > 0)
}

// The birds that are due now leave the water once they've `taken_off`.
pub fn paint(brush: Brush, colony: Colony, time: F64, taken_off: Bool = false) {
  for raft in rafts(colony) {
    if taken_off and raft.year == colony.year { continue }
    for i in 0..min(raft.count, most_drawn) {
      bob = (time * 1.7 + F64(i) * 2.1).sin_full_range() * 1.3
      (right, down) = (F64(i % 4) * 22.0 - 33.0 + jitter(raft.year, i, 6.0), F64(i / 4) * 8.0 + bob)
      at = raft.middle.moved(right, down)
      brush.place(at, () => brush.sprite(sprites.swimmer), size: 0.7, facing: -1.0)
    }

    brush.label("#123646", raft.label, raft.middle.moved(0.0, -22.0))
  }
}
