// Anything that stands on the island or flies over it. Figures are painted from back to front.
import ./brush { Brush }
import ./layout { Point }
import ./sprites { Drawing }

pub data Figure {
  sprite: Drawing,
  // The point on the ground that it's on or above.
  at: Point,
  lift: F64 = 0.0,
  size: F64 = 1.0,
  facing: F64 = 1.0,
  turn: F64 = 0.0,
  opacity: F64 = 1.0,
}

pub fn paint_all(brush: Brush, take figures: List<Figure>) {
  figures.sort_by(figure => (figure.at.y + figure.lift).to_int_clamped())
  for figure in figures {
    Figure { size, facing, turn, opacity, .. } = figure
    brush.place(figure.at, () => brush.shadow(10.0), size: size, opacity: opacity)
    brush.place(
      figure.at.moved(0.0, -figure.lift),
      () => brush.sprite(figure.sprite),
      size,
      facing,
      turn,
      opacity,
    )
  }
}

// Gives 1 or -1, for a figure that's heading from one point to another.
pub fn heading(from: Point, to: Point) -> F64 {
  if to.x < from.x { -1.0 } else { 1.0 }
}
