// Acts out a summer that has already been decided. Each figure's place follows from the progress
// alone, so the show can be skipped or slowed without changing anything.
import browser
import math { pi, tau }
import ../rules/colony { Bird, years_at_sea }
import ../rules/game { Game }
import ../rules/island { Spot, roosts }
import ../rules/season { Brood }
import ../timeline { dusk, hatching, landing, laying, part }
import ./brush { Brush }
import ./cast
import ./figure { Figure, heading }
import ./gale
import ./layout { Point, center, jitter, number_of, scatter }
import ./rafts
import ./sprites
import ./tour

pub fn figures(before: Game, after: Game, progress: F64, time: F64) -> List<Figure> {
  summer = after.summers.last() else return []
  var all = tour.figures(after.grounds, summer.visitors, progress)
  if summer.storm is some(damage) { all.append(gale.figures(damage, progress, time)) }
  for was in before.colony.birds {
    now = after.colony.bird(was.band) else continue
    if now.is_ashore()
        and progress < 0.0
        and summer.storm is some(damage)
        and was.status is :nesting(home)
        and damage.wrecked.has(home) {
      all.push(gale.buffeted(cast.puffin(was, time), damage.wind, home, progress))
    } else if now.is_ashore() {
      all.push(adult(was, now, progress, time))
    } else if was.is_ashore() {
      opacity = 1.0 - part(progress, timeline.opening(summer), landing)
      all.push(Figure { ..cast.puffin(was, time), opacity })
    }
  }

  for spot, brood in summer.broods {
    if young(spot, brood, progress, time) is some(chick) { all.push(chick) }
    if brood.fate == :taken and raider(spot, progress) is some(gull) { all.push(gull) }
  }

  all
}

// A bird that has a new perch flies to it. Puffins land badly, so it then rolls head over heels.
fn adult(was: Bird, now: Bird, progress: F64, time: F64) -> Figure {
  if was.status == now.status { return cast.puffin(now, time) }
  start = landing + scatter(now.band, 4) * 0.12
  (flight, tumble) = (part(progress, start, 0.17), part(progress, start + 0.17, 0.07))
  if flight == 0.0 and was.is_ashore() { return cast.puffin(was, time) }
  if tumble == 1.0 { return cast.puffin(now, time) }

  from = if was.is_ashore() {
    cast.perch(was)
  } else {
    rafts.position(0).moved(jitter(now.band, 5, 40.0), 8.0)
  }

  facing = heading(from, cast.perch(now))
  touchdown = cast.perch(now).moved(-26.0 * facing, 0.0)
  if flight < 1.0 {
    return Figure { ..flier(from, touchdown, flight, time), opacity: min(flight * 12.0, 1.0) }
  }

  // It turns about its feet, so it's lifted most while it's upside down.
  lift = (tumble * pi).sin() * 26.0
  Figure {
    sprite: sprites.puffin,
    at: touchdown.toward(cast.perch(now), tumble),
    lift,
    size: cast.puffin_size,
    facing,
    turn: tumble * tau,
  }
}

fn flier(from: Point, to: Point, flight: F64, time: F64) -> Figure {
  is_upstroke = (time * 9.0 + from.x).floor_mod(1.0) < 0.5
  Figure {
    sprite: if is_upstroke { sprites.puffin_wings_up } else { sprites.puffin_wings_down },
    at: from.toward(to, flight).moved((flight * pi).sin() * 130.0 * -heading(from, to), 0.0),
    lift: (flight * pi).sin() * 60.0,
    size: 0.7 + flight * 0.3,
    facing: heading(from, to) * if flight < 0.3 { -1.0 } else { 1.0 },
  }
}

// The moment at which a brood hatches, or comes to grief.
fn turning_point(spot: Spot) -> F64 { hatching + scatter(number_of(spot), 6) * 0.1 }

fn young(spot: Spot, brood: Brood, progress: F64, time: F64) -> Figure? {
  turn = turning_point(spot)
  if brood.fate == :taken and progress >= turn { return none }

  is_egg = brood.parents is not none and (progress < turn or brood.fate == :deserted)
  laid = part(progress, laying + scatter(number_of(spot), 7) * 0.06, 0.02)
  if is_egg and laid == 0.0 { return none }
  body = if is_egg {
    Figure { sprite: sprites.egg, at: center(spot).moved(0.0, 18.0), size: laid * 1.2 }
  } else {
    cast.puffling(spot, time)
  }

  if brood.fate != :fledged {
    return Figure { ..body, opacity: 1.0 - part(progress, turn + 0.04, 0.08) }
  }

  flight = part(progress, dusk + 0.03 + scatter(number_of(spot), 8) * 0.05, 0.13)
  if flight == 0.0 { return body }
  away = flier(center(spot), rafts.position(years_at_sea - 1), flight, time)
  Figure { ..away, size: 0.75 - flight * 0.3, opacity: 1.0 - part(flight, 0.85, 0.15) }
}

// A gull swoops from the nearest roost, and is at the burrow just at the turning point.
fn raider(spot: Spot, progress: F64) -> Figure? {
  raid = part(progress, turning_point(spot) - 0.1, 0.2)
  if raid == 0.0 or raid == 1.0 { return none }
  (roost, prey) = (center(try roosts.min_by(other => other.distance(spot))), center(spot))
  reach = (raid * pi).sin()
  facing = if raid < 0.5 { heading(roost, prey) } else { heading(prey, roost) }
  Figure {
    sprite: sprites.gull_in_flight,
    at: roost.toward(prey, reach),
    lift: (reach * pi).sin() * 40.0,
    size: 1.2,
    facing,
  }
}

// Chicks leave at night, when the gulls are asleep.
pub fn paint_night(brush: Brush, progress: F64) {
  dark = part(progress, dusk - 0.04, 0.07) - part(progress, 0.95, 0.05)
  if dark <= 0.0 { return }
  brush.box("rgb(14 22 66 / {dark * 0.55})", 0.0, 0.0, layout.width, layout.height)
  for i in 0..40 {
    brush.oval(
      "rgb(255 255 240 / {dark})",
      scatter(i, 0) * layout.width,
      scatter(i, 1) * 80.0,
      1.2,
      1.2,
    )
  }

  brush.place(cast.lighthouse.moved(-1.0, -75.0), () => paint_beam(brush, progress), opacity: dark)
}

fn paint_beam(brush: Brush, progress: F64) {
  reach = (progress * 30.0).sin() * 700.0
  glow = brush.pen.create_linear_gradient(0, 0, reach, 0)
  glow.add_color_stop(0, "rgb(255 236 160 / 0.6)")
  glow.add_color_stop(1, "rgb(255 236 160 / 0)")
  brush.pen.fill_style = glow
  brush.trace([(0.0, 0.0), (reach, -55.0), (reach, 55.0)])
  brush.pen.fill()
  brush.oval("#fff0b4", 0.0, 0.0, 8.0, 8.0)
}
