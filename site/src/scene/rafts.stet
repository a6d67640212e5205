// The young birds at sea. Each year's chicks float together, and drift along as their time nears.
import ../rules/colony { Colony, years_at_sea }
import ./brush { Brush }
import ./layout { Point, jitter }
import ./sprites

const most_drawn = 12

pub fn position(years_to_go: Int) -> Point {
  Point { x: 420.0 + F64(years_to_go) * 155.0, y: 142.0 }
}

pub fn paint(brush: Brush, colony: Colony, time: F64, from: Int = 0) {
  for years_to_go in from..years_at_sea {
    year = colony.year + years_to_go
    count = colony.due_in(year)
    if count == 0 { continue }
    middle = position(years_to_go)
    for i in 0..min(count, most_drawn) {
      bob = (time * 1.7 + F64(i) * 2.1).sin_full_range() * 1.3
      at = middle.moved(F64(i % 4) * 22.0 - 33.0 + jitter(year, i, 6.0), F64(i / 4) * 8.0 + bob)
      brush.place(at, () => brush.sprite(sprites.swimmer), size: 0.7, facing: -1.0)
    }

    when = if years_to_go == 0 { "now" } else { "in {year}" }
    brush.label("#123646", "{count} due {when}", middle.moved(0.0, -22.0))
  }
}
