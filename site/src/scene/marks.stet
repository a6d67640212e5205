// Marks on the ground that help with planning.
import browser
import ../rules/island { Spot }
import ./brush { Brush }
import ./layout { corner, square_depth, square_width }

pub fn paint_cursor(brush: Brush, spot: Spot, is_refused: Bool) {
  top_left = corner(spot.column, spot.row)
  color = if is_refused { "rgb(200 50 40 / 0.4)" } else { "rgb(255 255 255 / 0.3)" }
  brush.box(color, top_left.x, top_left.y, square_width, square_depth, 9.0)
  brush.pen.stroke_style = "#fff"
  brush.pen.line_width = 2
  brush.pen.stroke()
}
