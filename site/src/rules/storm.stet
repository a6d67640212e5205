// When storms come, where they blow, and what has shelter from them.
import random { Rng }
import ./colony { Year }
import ./grounds { Grounds }
import ./habitat { Habitat }
import ./island { Spot }

pub const first_storm = 1983

// A wall shelters this many squares downwind of it.
pub const lee_length = 3

// A wind is named for where it comes from, and blows one square `across` and `down` at a time.
pub table Wind | across: Int | down: Int | path: Str {
  north        | 0           | 1         | "rows 1–5"
  east         | -1          | 0         | "columns I–P"
  south        | 0           | -1        | "rows 6–10"
  west         | 1           | 0         | "columns A–H"
}

pub data Storm { year: Year, wind: Wind }

// A summer's luck comes from the seed's streams above zero, so storms take those below it.
fn luck(seed: u32, year: Year, purpose: Int) -> Rng { random.stream(seed, -(year * 2 + purpose)) }

pub fn Storm.new(seed: u32, year: Year) -> Storm {
  var rng = luck(seed, year, 0)
  Storm { year, wind: Wind.all[rng.below(Wind.all.size)] }
}

// The year of the storm that follows one in `year`.
pub fn year_after(seed: u32, year: Year) -> Year {
  claim result == year + 2 or result == year + 3

  var rng = luck(seed, year, 1)
  year + 2 + rng.below(2)
}

pub fn Wind.crosses(self, spot: Spot) -> Bool {
  match self {
    :north => spot.row < island.rows / 2
    :south => spot.row >= island.rows / 2
    :west => spot.column < island.columns / 2
    :east => spot.column >= island.columns / 2
  }
}

pub fn Wind.is_behind(self, spot: Spot, wall: Spot) -> Bool {
  claim result == @is_just_upwind(wall, spot)

  steps = spot.distance(wall)
  1 <= steps <= lee_length
    and spot.column == wall.column + steps * @across
    and spot.row == wall.row + steps * @down
}

// Whether a square is in the storm's path, with no shelter.
pub fn Wind.exposes(self, spot: Spot, walls: [Spot]) -> Bool {
  @crosses(spot) and spot.terrain() != :boulders and not walls.any(wall => @is_behind(spot, wall))
}

// What a storm would take if it struck the island as it stands. `Threat {}` is no storm at all.
pub data Threat {
  wind: Wind? = none,
  walls: List<Spot> = [],
  // The squares of the things that it would wreck, in reading order.
  victims: List<Spot> = [],
}

// Whether a square is in its path with no shelter, whatever is on it.
pub fn Threat.exposes(self, spot: Spot) -> Bool {
  @wind is some(wind) and wind.exposes(spot, @walls)
}

pub fn Wind.threat(self, grounds: Grounds) -> Threat {
  claim every spot: Spot { result.victims.has(spot) == @would_wreck(spot, grounds) }

  walls = grounds.all(:wall)
  prove every spot: Spot { island.spots.has(spot) } by { island.is_listed(spot) }
  victims = island.spots.filter(
    spot => grounds.fixtures.get(spot)?.kind is some(:burrow | :decoy | :scarecrow)
      and @exposes(spot, walls)
  )
  Threat { wind: self, walls, victims }
}

// What a storm would leave of the island, before any pair that it drove out has settled again.
pub fn Wind.leaves(self, land: Habitat) -> Habitat {
  Habitat {
    ..land,
    burrows: @spared(land.burrows, land.walls),
    decoys: @spared(land.decoys, land.walls),
    scarecrows: @spared(land.scarecrows, land.walls),
    nests: @spared(land.nests, land.walls),
  }
}

fn Wind.spared(self, squares: [Spot], walls: [Spot]) -> List<Spot> {
  claim every spot: Spot {
    result.has(spot) == (squares.has(spot) and not @exposes(spot, walls))
  }

  squares.filter(spot => not @exposes(spot, walls))
}

// The rule in the Guide's own terms. It shares no helper with the code above.
pub spec fn Wind.would_wreck(self, spot: Spot, grounds: Grounds) -> Bool {
  is_in_path = match self {
    :north => spot.row <= 4
    :south => spot.row >= 5
    :west => spot.column <= 7
    :east => spot.column >= 8
  }

  is_in_path
    and (grounds.holds(spot, :burrow)
      or grounds.holds(spot, :decoy)
      or grounds.holds(spot, :scarecrow))
    and spot.terrain() != :boulders
    and not any wall: Spot { grounds.holds(wall, :wall) and @is_just_upwind(wall, spot) }
}

spec fn Wind.is_just_upwind(self, wall: Spot, spot: Spot) -> Bool {
  match self {
    :north => wall.column == spot.column and 1 <= spot.row - wall.row <= 3
    :south => wall.column == spot.column and 1 <= wall.row - spot.row <= 3
    :west => wall.row == spot.row and 1 <= spot.column - wall.column <= 3
    :east => wall.row == spot.row and 1 <= wall.column - spot.column <= 3
  }
}
