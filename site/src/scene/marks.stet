// Marks on the island that help with planning.
import browser
import ../rules/grounds { Kind }
import ../rules/habitat { sight }
import ../rules/island { Spot }
import ../rules/storm { Wind }
import ../rules/survey { Reading }
import ./brush { Brush }
import ./layout { center, corner, square_depth, square_width }
import ./sprites
import ./works

// Tints the squares within `reach` of one, and leaves their outline for the caller to stroke.
fn tint(brush: Brush, spot: Spot, color: Str, reach: Int = 0) {
  top_left = corner(spot.column - reach, spot.row - reach).moved(1.0, 1.0)
  span = F64(2 * reach + 1)
  brush.box(
    color,
    top_left.x,
    top_left.y,
    square_width * span - 2.0,
    square_depth * span - 2.0,
    8.0,
  )
}

fn outline(brush: Brush, thickness: F64, color: Str = "#fff") {
  brush.pen.stroke_style = color
  brush.pen.line_width = thickness
  brush.pen.stroke()
}

pub fn paint_cursor(brush: Brush, spot: Spot, held: Kind?, is_refused: Bool) {
  tint(brush, spot, if is_refused { "rgb(20 30 40 / 0.25)" } else { "rgb(255 255 255 / 0.3)" })
  outline(brush, 2.0)
  if is_refused { return }
  kind = held else return
  if kind is :decoy | :scarecrow {
    tint(brush, spot, "rgb(255 255 255 / 0.12)", reach: sight)
    outline(brush, 1.0)
  }

  drop = if kind is :decoy | :scarecrow | :wall { 12.0 } else { 0.0 }
  brush.place(
    center(spot).moved(0.0, drop),
    () => brush.sprite(works.sprite_for(kind)),
    opacity: 0.65,
  )
}

// The square of the thing that's about to be moved.
pub fn paint_chosen(brush: Brush, spot: Spot) {
  tint(brush, spot, "rgb(255 150 50 / 0.6)")
  outline(brush, 7.0)
  outline(brush, 3.5, color: "#e8590c")
}

// Frames a storm's path. Each square that's exposed is shaded, and has an arrow for the wind.
pub fn paint_path(brush: Brush, wind: Wind, exposed: [Spot]) {
  path = island.spots.filter(spot => wind.crosses(spot))
  (first, last) = (path[0], path[path.size - 1])
  (near, far) = (corner(first.column, first.row), corner(last.column + 1, last.row + 1))
  brush.box("transparent", near.x, near.y, far.x - near.x, far.y - near.y, 9.0)
  outline(brush, 2.5, color: "#d9c8ff")

  for spot in exposed {
    tint(brush, spot, "rgb(58 30 120 / 0.28)")
    brush.place(center(spot), turn: bearing(wind), draw: () => {
      brush.line("rgb(255 255 255 / 0.4)", 2.0, [(-3.0, -6.0), (3.0, 0.0), (-3.0, 6.0)])
    })
  }
}

// How far to turn something that points right, so that it points downwind.
pub fn bearing(wind: Wind) -> F64 { F64(wind.down).atan2(F64(wind.across)) }

pub fn paint_lee(brush: Brush, squares: [Spot]) {
  for spot in squares {
    tint(brush, spot, "rgb(255 236 150 / 0.55)")
    outline(brush, 1.5, color: "#fff3b8")
  }
}

pub fn paint_tints(brush: Brush, readings: [Reading]) {
  for reading in readings {
    strength = 0.3 + F64(reading.value.clamp(0, 12)) * 0.04
    tint(
      brush,
      reading.spot,
      if reading.is_good { "rgb(20 110 190 / {strength})" } else { "rgb(214 110 50 / 0.6)" },
    )
  }
}

pub fn paint_figures(brush: Brush, readings: [Reading]) {
  for reading in readings {
    at = center(reading.spot).moved(-16.0, -12.0)
    brush.box("rgb(16 32 44 / 0.8)", at.x - 12.0, at.y - 9.0, 24.0, 17.0, 6.0)
    brush.label("#fff", "{reading.value}", at, size: 13)
  }
}

pub fn paint_badges(brush: Brush, vacancies: [Spot], unhappy_homes: [Spot], marked: [Spot]) {
  for spot in marked {
    brush.place(center(spot).moved(0.0, 10.0), () => brush.sprite(sprites.storm_mark))
  }

  for spot in vacancies {
    brush.place(center(spot).moved(15.0, -12.0), () => brush.sprite(sprites.tick))
  }

  for spot in unhappy_homes {
    brush.place(center(spot).moved(0.0, -16.0), () => brush.sprite(sprites.alarm))
  }
}
