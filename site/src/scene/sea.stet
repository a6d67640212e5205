// The sky and the water. `time` is in seconds, here and in every other drawing.
import browser
import ./brush { Brush }
import ./coast { lowered, shore }
import ./land { cliff_height }
import ./layout { Point, height, horizon, jitter, scatter, width }

const waterline = lowered(shore, cliff_height - 3.0)

pub fn paint(brush: Brush, time: F64) {
  wash(brush, 0.0, horizon, "#9fd0e6", "#f6efdb")
  for i in 0..5 { paint_cloud(brush, i, time) }
  paint_mainland(brush)
  wash(brush, horizon, height, "#6fb3c4", "#1b5f7e")
  for i in 0..70 { paint_ripple(brush, i, time) }
  paint_surf(brush, time)
}

fn wash(brush: Brush, top: F64, bottom: F64, top_color: Str, bottom_color: Str) {
  blend = brush.pen.create_linear_gradient(0, top, 0, bottom)
  blend.add_color_stop(0, top_color)
  blend.add_color_stop(1, bottom_color)
  brush.pen.fill_style = blend
  brush.pen.fill_rect(0, top, width, bottom - top + 1.0)
}

fn paint_cloud(brush: Brush, n: Int, time: F64) {
  drift = F64(n) * 270.0 + time * (3.0 + scatter(n, 0) * 3.0)
  at = Point { x: drift.floor_mod(width + 200.0) - 100.0, y: 30.0 + scatter(n, 1) * 40.0 }
  brush.place(at, size: 0.7 + scatter(n, 2) * 0.5, draw: () => {
    brush.box("#fdfcf6", -55.0, -6.0, 110.0, 16.0, 8.0)
    brush.oval("#fdfcf6", -16.0, -7.0, 22.0, 15.0)
    brush.oval("#fdfcf6", 14.0, -4.0, 20.0, 11.0)
  })
}

fn paint_mainland(brush: Brush) {
  ridge =
    List.filled_by(15, i => (F64(i) * 22.0, horizon - F64(14 - i) * (1.5 + scatter(i, 5) * 0.7)))
  brush.shape("#9db8bd", ridge + [(0.0, horizon)])
}

fn paint_ripple(brush: Brush, n: Int, time: F64) {
  nearness = scatter(n, 1)
  swell = (time * 0.8 + F64(n)).sin_full_range()
  (x, y) = (scatter(n, 0) * width + swell * 5.0, horizon + 6.0 + nearness * (height - horizon))
  reach = 6.0 + nearness * 9.0 + jitter(n, 2, 3.0)
  color = "rgb(255 255 255 / {0.18 + swell * 0.16})"
  brush.line(color, 1.6, [
    (x - reach, y),
    (x - reach * 0.3, y - 2.0),
    (x + reach * 0.3, y),
    (x + reach, y - 1.5),
  ])
}

fn paint_surf(brush: Brush, time: F64) {
  swell = (time * 0.9).sin_full_range()
  ring = waterline + [waterline[0]]
  brush.line("rgb(130 215 205 / 0.2)", 84.0, ring)
  brush.line("rgb(190 238 228 / 0.3)", 36.0 - swell * 6.0, ring)
  brush.line("rgb(255 255 255 / 0.5)", 8.0 + swell * 4.0, shore + [shore[0]])
  brush.line("rgb(255 255 255 / 0.85)", 15.0 + swell * 4.0, ring)
}
