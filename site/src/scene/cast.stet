// Who and what is standing on the island in a quiet moment.
import ../rules/game { Game }
import ../rules/island { Spot, roosts, spots }
import ./figure { Figure }
import ./layout { center, number_of, scatter }
import ./sprites

const lighthouses = spots.filter(spot => spot.terrain() == :lighthouse)

// Everything that stays put, whatever the season.
pub fn scenery(game: Game, time: F64) -> List<Figure> {
  lighthouses.map(spot => Figure { sprite: sprites.lighthouse, at: center(spot).moved(-8.0, 10.0) })
    + roosts.map(spot => perched_gull(spot, time))
    + game.grounds.all(:decoy).map(decoy)
    + game.grounds.all(:scarecrow).map(spot => scarecrow(spot, time))
}

fn decoy(spot: Spot) -> Figure {
  facing = if scatter(number_of(spot), 9) < 0.5 { -1.0 } else { 1.0 }
  Figure { sprite: sprites.decoy, at: center(spot).moved(0.0, 12.0), facing }
}

fn scarecrow(spot: Spot, time: F64) -> Figure {
  turn = (time * 2.0 + F64(spot.column)).sin_full_range() * 0.05
  Figure { sprite: sprites.scarecrow, at: center(spot).moved(0.0, 14.0), turn }
}

fn perched_gull(spot: Spot, time: F64) -> Figure {
  Figure {
    sprite: sprites.gull,
    at: center(spot).moved(8.0, 6.0),
    facing: glance(number_of(spot), time),
  }
}

// A bird looks one way for a few seconds, and then the other.
pub fn glance(n: Int, time: F64) -> F64 {
  if (time * (0.3 + scatter(n, 0) * 0.4) + F64(n)).sin_full_range() < 0.0 { -1.0 } else { 1.0 }
}

pub fn puffling(spot: Spot, time: F64) -> Figure {
  n = number_of(spot)
  lift = max((time * 3.0 + F64(n)).sin_full_range() - 0.7, 0.0) * 9.0
  Figure {
    sprite: sprites.puffling,
    at: center(spot).moved(0.0, 9.0),
    lift,
    facing: glance(n, time),
  }
}

pub fn spring(game: Game, time: F64) -> List<Figure> {
  spots.filter(spot => game.fostered.has(spot)).map(spot => puffling(spot, time))
}
