// The rock and the turf. They never change, so they're painted once and then copied to each frame.
import browser
import ../rules/island { Spot, jetty, spots }
import ./brush { Brush }
import ./coast { grass, lowered, shore }
import ./layout { Point, center, jitter, number_of, scatter }
import ./sprites

pub const cliff_height = 26.0

// Where the boat ties up.
pub const pier_end = center(jetty).moved(-62.0, 22.0)

pub fn paint(brush: Brush) {
  paint_cliffs(brush)
  brush.shape("#b9ae9c", shore)
  for spot in spots.filter(spot => spot.terrain() is :rock | :roost) { paint_rock(brush, spot) }
  paint_turf(brush)
  for spot in spots {
    match spot.terrain() {
      :turf => brush.place(center(spot), () => paint_plants(brush, number_of(spot)))
      :boulders => brush.place(center(spot), () => paint_boulders(brush, number_of(spot)))
      :roost => brush.place(center(spot), () => paint_roost(brush))
      else => {}
    }
  }

  paint_pier(brush)
}

// Each stretch of shore is a slab, lit from the left, with weed along its foot.
fn paint_cliffs(brush: Brush) {
  brush.shape("#5d564f", lowered(shore, cliff_height))
  slabs = List.filled_by(shore.size, i => (shore[i], shore[(i + 1) % shore.size]))
  for i, (from, to) in slabs.sorted_by(((from, to)) => from.1 + to.1) {
    light = 42.0 + (from.1 - to.1).clamp(-20.0, 20.0) * 0.4 + jitter(i, 0, 4.0)
    foot = lowered([to, from], cliff_height)
    brush.shape("hsl(28 10% {light}%)", lowered([from, to], 0.0) + foot)
    brush.shape("#3d4636", lowered([from, to], cliff_height - 7.0) + foot)
    brush.line("rgb(40 30 25 / 0.2)", 1.0, lowered([from, to], 9.0 + jitter(i, 1, 3.0)))
  }
}

fn paint_rock(brush: Brush, spot: Spot) {
  for i in 0..4 {
    n = number_of(spot) * 4 + i
    Point { x, y } = center(spot).moved(jitter(n, 0, 14.0), jitter(n, 1, 11.0))
    if i == 0 {
      brush.line("#9c917f", 1.2, [(x - 9.0, y), (x, y + jitter(n, 2, 4.0)), (x + 9.0, y - 1.0)])
    } else {
      color = if scatter(n, 3) < 0.22 { "#d6ae58" } else { "#c8bfae" }
      brush.oval(color, x, y, 2.0 + scatter(n, 2) * 5.0, 1.2 + scatter(n, 2) * 2.0)
    }
  }
}

fn paint_turf(brush: Brush) {
  brush.shape("#6b5a3c", lowered(grass, 6.0))
  brush.shape("#7fa650", grass)
  brush.pen.save()
  brush.pen.clip()
  for i in 0..150 {
    color = if i % 2 == 0 { "rgb(190 205 105 / 0.2)" } else { "rgb(60 115 60 / 0.14)" }
    size = 18.0 + scatter(i, 2) * 46.0
    brush.oval(
      color,
      scatter(i, 0) * layout.width,
      200.0 + scatter(i, 1) * 420.0,
      size,
      size * 0.42,
    )
  }

  brush.pen.restore()
}

// Tufts of grass, with a clump of sea pink here and there.
fn paint_plants(brush: Brush, n: Int) {
  for i in 0..3 {
    (x, y) = (jitter(n, i, 22.0), jitter(n, i + 3, 15.0))
    brush.place(Point { x, y }, () => brush.sprite(sprites.tuft))
    if scatter(n, i + 6) > 0.2 { continue }
    for bloom in 0..5 {
      color = if n % 3 == 0 { "#fbf6e4" } else { "#f0a3bd" }
      brush.oval(
        color,
        x + jitter(n, bloom + 10, 7.0),
        y - 5.0 + jitter(n, bloom + 20, 3.5),
        1.8,
        1.6,
      )
    }
  }
}

fn paint_boulders(brush: Brush, n: Int) {
  stones = [(-13.0, -7.0, 1.1), (14.0, -5.0, 0.9), (-20.0, 12.0, 0.5), (21.0, 14.0, 0.45)]
  for i, (x, y, size) in stones {
    at = Point { x: x + jitter(n, i, 3.0), y: y + jitter(n, i + 4, 3.0) }
    brush.place(at, size: size + jitter(n, i + 8, 0.15), turn: jitter(n, i + 12, 0.2), draw: () => {
      brush.shadow(17.0)
      brush.sprite(sprites.boulder)
    })
  }
}

fn paint_roost(brush: Brush) {
  for i in 0..9 {
    brush.oval("#eeebe0", jitter(i, 0, 17.0), jitter(i, 1, 11.0), 8.0, 4.0)
  }

  brush.oval("#8a7448", -9.0, 6.0, 11.0, 5.0)
  brush.oval("#5c4c2e", -9.0, 5.0, 7.0, 2.6)
}

fn paint_pier(brush: Brush) {
  (from, to) = (center(jetty).moved(10.0, 0.0), pier_end)
  for post in 0..3 {
    Point { x, y } = to.toward(from, F64(post) * 0.2)
    brush.box("#4f3b28", x, y, 5.0, 27.0)
  }

  brush.shape("#c79d63", [
    (from.x, from.y - 11.0),
    (to.x, to.y - 11.0),
    (to.x, to.y + 11.0),
    (from.x, from.y + 11.0),
  ])
  for plank in 0..=10 {
    Point { x, y } = from.toward(to, F64(plank) / 10.0)
    brush.line("#8d6a3e", 1.0, [(x, y - 11.0), (x, y + 11.0)])
  }
}
