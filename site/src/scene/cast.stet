// Who and what is standing on the island in a quiet moment.
import ../rules/colony { Bird }
import ../rules/game { Game }
import ../rules/island { Spot, roosts, spots }
import ./figure { Figure }
import ./layout { Point, center, jitter, number_of, scatter }
import ./sprites

const lighthouse_square =
  spots.first_where(spot => spot.terrain() == :lighthouse) else panic("the chart has no lighthouse")

pub const lighthouse = center(lighthouse_square).moved(-8.0, 10.0)

// Single birds gather on the rocks to the south, well away from the jetty.
const ledges = spots.filter(spot => spot.terrain() == :rock and spot.row >= 8 and spot.column >= 4)

pub const puffin_size = 0.86

// Everything that stays put, whatever the season.
pub fn scenery(game: Game, time: F64) -> List<Figure> {
  [Figure { sprite: sprites.lighthouse, at: lighthouse }]
    + roosts.map(spot => perched_gull(spot, time))
    + roosts.map(spot => circling_gull(spot, time))
    + game.grounds.all(:decoy).map(decoy)
    + game.grounds.all(:scarecrow).map(spot => scarecrow(spot, time))
    + game.grounds.all(:wall).map(wall)
}

fn wall(spot: Spot) -> Figure {
  Figure { sprite: sprites.wall, at: center(spot).moved(0.0, 12.0) }
}

pub fn decoy(spot: Spot) -> Figure {
  facing = if scatter(number_of(spot), 9) < 0.5 { -1.0 } else { 1.0 }
  Figure { sprite: sprites.decoy, at: center(spot).moved(0.0, 12.0), facing }
}

pub fn scarecrow(spot: Spot, time: F64) -> Figure {
  turn = (time * 2.0 + F64(spot.column)).sin_full_range() * 0.05
  Figure { sprite: sprites.scarecrow, at: center(spot).moved(0.0, 14.0), turn }
}

fn perched_gull(spot: Spot, time: F64) -> Figure {
  Figure {
    sprite: sprites.gull,
    at: center(spot).moved(8.0, 6.0),
    facing: glance(number_of(spot), time),
  }
}

fn circling_gull(roost: Spot, time: F64) -> Figure {
  angle = time * 0.45 + F64(number_of(roost))
  Figure {
    sprite: sprites.gull_in_flight,
    at: center(roost).moved(angle.cos_full_range() * 95.0, 46.0 + angle.sin_full_range() * 26.0),
    lift: 44.0,
    size: 0.75,
    facing: if angle.sin_full_range() > 0.0 { -1.0 } else { 1.0 },
    turn: (time * 1.3).sin_full_range() * 0.12,
  }
}

// A bird looks one way for a few seconds, and then the other.
pub fn glance(n: Int, time: F64) -> F64 {
  if (time * (0.3 + scatter(n, 0) * 0.4) + F64(n)).sin_full_range() < 0.0 { -1.0 } else { 1.0 }
}

pub fn puffling(spot: Spot, time: F64) -> Figure {
  n = number_of(spot)
  lift = max((time * 3.0 + F64(n)).sin_full_range() - 0.7, 0.0) * 9.0
  Figure {
    sprite: sprites.puffling,
    at: center(spot).moved(0.0, 14.0),
    lift,
    size: 1.15,
    facing: glance(n, time),
  }
}

// Where a bird stands when it's ashore. A pair flanks its burrow.
pub fn perch(bird: Bird) -> Point {
  if bird.status is :nesting(spot) {
    side = if bird.sex == :female { -16.0 } else { 16.0 }
    return center(spot).moved(side + jitter(bird.band, 0, 3.0), 8.0 + jitter(bird.band, 1, 10.0))
  }

  center(ledges[bird.band * 7 % ledges.size])
    .moved(jitter(bird.band, 0, 22.0), jitter(bird.band, 1, 8.0))
}

// It mostly stands about, but now and then it waddles a step or two.
pub fn puffin(bird: Bird, time: F64) -> Figure {
  whim = time * 0.35 + F64(bird.band)
  stroll = (whim.sin_full_range() * 3.0).clamp(-1.0, 1.0)
  waddle = if stroll.abs() < 1.0 { (time * 14.0).sin_full_range() * 0.13 } else { 0.0 }
  facing = if (whim + 0.5).sin_full_range() < 0.0 { -1.0 } else { 1.0 }
  Figure {
    sprite: sprites.puffin,
    at: perch(bird).moved(stroll * 4.0, 0.0),
    size: puffin_size,
    facing,
    turn: waddle,
  }
}

pub fn spring(game: Game, time: F64) -> List<Figure> {
  spots.filter(spot => game.fostered.has(spot)).map(spot => puffling(spot, time))
    + game.colony.birds.filter(bird => bird.is_ashore()).map(bird => puffin(bird, time))
}
