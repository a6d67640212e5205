// Acts out a storm. Its front comes in with the wind, wrecks each thing as it gets there, and blows
// itself out past the middle of the island.
import browser
import math { pi, tau }
import ../rules/grounds { Grounds }
import ../rules/island { Spot, columns, rows, spots }
import ../rules/storm { Wind }
import ../rules/wreckage { Wreckage }
import ../timeline { dusk, gathering, part }
import ./brush { Brush }
import ./cast
import ./figure { Figure }
import ./layout { center, corner, jitter, number_of, scatter }
import ./marks
import ./sprites

const middle = corner(columns / 2, rows / 2)

// The front's journey. Places along it run from -1 at the windward edge to 1 at the other.
const sets_out = gathering + 0.05
const travel_time = 0.4
const first_place = -1.4
const last_place = 0.8

// How far the middle is from the windward edge, in the picture.
fn reach(wind: Wind) -> F64 {
  if wind.across == 0 { middle.y - corner(0, 0).y } else { middle.x - corner(0, 0).x }
}

// From 0 until the front gets to a square, to 1 when the worst has passed.
fn blast(wind: Wind, spot: Spot, progress: F64) -> F64 {
  at = center(spot)
  place = ((at.x - middle.x) * F64(wind.across) + (at.y - middle.y) * F64(wind.down)) / reach(wind)
  part(progress, sets_out + travel_time * (place - first_place) / (last_place - first_place), 0.12)
}

// The things that are wrecked, as they stand or as they blow away.
pub fn figures(damage: Wreckage, progress: F64, time: F64) -> List<Figure> {
  var all = List<Figure>()
  for spot, kind in damage.wrecked {
    blown = blast(damage.wind, spot, progress)
    if blown == 1.0 { continue }
    var pieces: List<Figure> = match kind {
      :decoy => [cast.decoy(spot)]
      :scarecrow => [cast.scarecrow(spot, time)]
      :burrow if blown > 0.0 =>
        List.filled(4, Figure { sprite: copy sprites.clod, at: center(spot) })
      else => []
    }

    if damage.chicks_lost.has(spot) { pieces.push(cast.puffling(spot, time)) }
    for i, piece in pieces {
      all.push(tossed(piece, number_of(spot) * 5 + i, damage.wind, blown))
    }
  }

  all
}

fn tossed(piece: Figure, n: Int, wind: Wind, blown: F64) -> Figure {
  (far, stray) = (blown * (90.0 + scatter(n, 0) * 110.0), blown * jitter(n, 1, 45.0))
  (across, down) = (F64(wind.across), F64(wind.down))
  Figure {
    ..piece,
    at: piece.at.moved(across * far + down * stray, down * far + across * stray),
    lift: (blown * pi).sin() * 40.0,
    turn: blown * tau * (1.0 + scatter(n, 2)),
    opacity: 1.0 - part(blown, 0.7, 0.3),
  }
}

// A bird is bowled over as its burrow goes, and lands on its feet.
pub fn buffeted(bird: Figure, wind: Wind, home: Spot, progress: F64) -> Figure {
  blown = blast(wind, home, progress)
  Figure { ..bird, lift: (blown * pi).sin() * 34.0, turn: blown * tau }
}

// The calm behind each wall, and the wrecked burrows, whose scars grow over during the summer.
pub fn paint_ground(brush: Brush, damage: Wreckage, grounds: Grounds, progress: F64) {
  (wind, walls) = (damage.wind, grounds.all(:wall))
  if progress < 0.0 {
    calm =
      spots.filter(spot => wind.crosses(spot) and walls.any(wall => wind.is_behind(spot, wall)))
    brush.place(
      layout.Point { x: 0.0, y: 0.0 },
      () => marks.paint_lee(brush, calm),
      opacity: gloom(progress),
    )
  }

  for spot, kind in damage.wrecked {
    if kind != :burrow { continue }
    sprite = if blast(wind, spot, progress) == 0.0 { sprites.burrow } else { sprites.scar }
    brush.place(center(spot), () => brush.sprite(sprite), opacity: 1.0 - part(progress, 0.0, dusk))
  }
}

fn gloom(progress: F64) -> F64 {
  part(progress, gathering, 0.07) - part(progress, -0.08, 0.08)
}

pub fn paint_weather(brush: Brush, wind: Wind, grounds: Grounds, progress: F64) {
  if progress >= 0.0 { return }
  brush.box("rgb(24 30 48 / {gloom(progress) * 0.3})", 0.0, 0.0, layout.width, layout.height)

  // The rest is drawn for a wind that blows to the right, and then turned.
  turn = marks.bearing(wind)
  for wall in grounds.all(:wall).filter(wall => wind.crosses(wall)) {
    brush.place(center(wall), () => paint_spray(brush, blast(wind, wall, progress)), turn: turn)
  }

  front = first_place + (last_place - first_place) * part(progress, sets_out, travel_time)
  force = gloom(progress) * (1.0 - part(front, 0.0, last_place))
  brush.place(
    middle,
    () => paint_front(brush, front * reach(wind), progress),
    turn: turn,
    opacity: force,
  )
}

fn paint_spray(brush: Brush, blown: F64) {
  if blown == 0.0 or blown == 1.0 { return }
  for i in 0..14 {
    (x, y) = (-18.0 - scatter(i, 0) * 34.0 * blown, jitter(i, 1, 14.0 + 30.0 * blown))
    brush.oval("rgb(255 255 255 / {1.0 - blown})", x, y, 4.0, 4.0)
  }
}

// A bank of cloud, with rain driving along behind it.
fn paint_front(brush: Brush, front: F64, progress: F64) {
  for i in 0..60 {
    (x, y) = (front - 70.0 - scatter(i, 0) * 150.0, F64(i - 30) * 20.0)
    roll = (progress * 40.0 + F64(i)).sin_full_range() * 10.0
    brush.oval("rgb(44 50 72 / 0.11)", x + roll, y, 45.0 + scatter(i, 1) * 35.0, 55.0)
  }

  for i in 0..260 {
    x = front - 900.0 * (scatter(i, 2) - progress * 11.0).floor_mod(1.0)
    y = jitter(i, 3, layout.width / 2.0)
    brush.line("rgb(228 238 250 / 0.55)", 1.5, [(x - 38.0, y - 5.0), (x, y)])
  }
}
