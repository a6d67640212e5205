// The island as a puffin sees it: how much company, safety and disturbance each square has, and
// which burrow that makes the best.
import ./colony { Pair }
import ./grounds { Grounds }
import ./island { Spot, jetty, roosts }

pub const appeal_to_settle = 8
pub const appeal_to_stay = 5

// A puffin notices another this many squares away, and a scarecrow guards as far.
pub const sight = 2

pub type Score = Int where 0 <= it <= 10

pub table Boats | label: Str | crowd: Int {
  closed        | "Closed"   | 0
  cautious      | "Cautious" | 2
  busy          | "Busy"     | 4
}

pub data Rating { company: Score, safety: Score, disturbance: Score }

pub fn Rating.appeal(self) -> Int { @company + @safety - @disturbance }
pub fn Rating.invites(self) -> Bool { @company > 0 and @appeal() >= appeal_to_settle }

// A pair that has settled puts up with more than a new one would.
pub fn Rating.holds(self) -> Bool { @company > 0 and @appeal() >= appeal_to_stay }

pub data Habitat {
  burrows: List<Spot>,
  decoys: List<Spot>,
  scarecrows: List<Spot>,
  walls: List<Spot>,
  walkways: List<Spot>,
  nests: List<Spot>,
  boats: Boats,
}

pub fn Habitat.new(grounds: Grounds, nests: Map<Spot, Pair>, boats: Boats) -> Habitat {
  claim result.boats == boats and result.nests == nests.keys()
  claim every spot: Spot {
    result.burrows.has(spot) == grounds.holds(spot, :burrow)
      and result.decoys.has(spot) == grounds.holds(spot, :decoy)
      and result.scarecrows.has(spot) == grounds.holds(spot, :scarecrow)
      and result.walls.has(spot) == grounds.holds(spot, :wall)
      and result.walkways.has(spot) == (spot == jetty or grounds.holds(spot, :boardwalk))
  }

  Habitat {
    burrows: grounds.all(:burrow),
    decoys: grounds.all(:decoy),
    scarecrows: grounds.all(:scarecrow),
    walls: grounds.all(:wall),
    walkways: grounds.all(:boardwalk) + [jetty],
    nests: nests.keys(),
    boats,
  }
}

pub fn Habitat.rate(self, spot: Spot) -> Rating {
  Rating { company: @company(spot), safety: @safety(spot), disturbance: @disturbance(spot) }
}

// Whether any puffin, wooden or real, can be seen from here. A pair isn't its own company.
pub spec fn Habitat.shows_puffins(self, spot: Spot) -> Bool {
  @decoys.any(other => 1 <= spot.distance(other) <= 2)
    or @nests.any(other => 1 <= spot.distance(other) <= 2)
}

fn Habitat.company(self, spot: Spot) -> Score {
  claim (result > 0) == @shows_puffins(spot)

  wooden = count_within(@decoys, spot, 1) + count_within(@decoys, spot, sight)
  living = count_within(@nests, spot, 1) + count_within(@nests, spot, sight)
  min(wooden + living, 10)
}

fn count_within(others: [Spot], spot: Spot, reach: Int) -> Int {
  others.count(other => 1 <= spot.distance(other) <= reach)
}

fn Habitat.safety(self, spot: Spot) -> Score {
  gulls = max(6 - nearest(roosts, spot), 0)
  cover = if spot.terrain() == :boulders { 2 } else { 0 }
  guard = if nearest(@scarecrows, spot) <= sight { 3 } else { 0 }
  perch = if count_within(@walls, spot, 1) > 0 { 2 } else { 0 }
  (6 - gulls + cover + guard - perch).clamp(0, 10)
}

fn Habitat.disturbance(self, spot: Spot) -> Score {
  flapping = if nearest(@scarecrows, spot) <= 1 { 2 } else { 0 }
  min(noise(@boats, nearest(@walkways, spot)) + flapping, 10)
}

table noise(boats: Boats, distance: Int) -> Score {
  :cautious | 0..=1 => 4
  :cautious | 2     => 2
  :busy     | 0..=1 => 8
  :busy     | 2     => 5
  :busy     | 3     => 3
  :busy     | _     => 1
  _         | _     => 0
}

// With nothing to measure to, this is farther than any two squares are apart.
pub fn nearest(others: [Spot], spot: Spot) -> Int {
  others.map(other => spot.distance(other)).min() else island.columns
}

pub fn Habitat.is_free(self, spot: Spot, fostered: Set<Spot>) -> Bool {
  @burrows.has(spot) and not @nests.has(spot) and not fostered.has(spot)
}

// The burrow that the next pair will take. `fostered` are those that hold relocated chicks.
pub fn Habitat.choose_burrow(self, fostered: Set<Spot>) -> Spot? {
  claim if result is some(spot) {
    @is_free(spot, fostered) and @rate(spot).invites() and @shows_puffins(spot)
  }

  claim every other in @burrows {
    if @is_free(other, fostered) and @rate(other).invites() {
      result is some(spot) and @rate(spot).appeal() >= @rate(other).appeal()
    }
  }

  inviting = @burrows.filter(spot => @is_free(spot, fostered) and @rate(spot).invites())
  inviting.max_by(spot => @rate(spot).appeal())
}

// The island as it was when only this many of its pairs had settled.
pub spec fn Habitat.with_first(self, pairs: Int) -> Habitat {
  require 0 <= pairs <= @nests.size

  Habitat { ..self, nests: @nests[..pairs] }
}

// The newest pairs are in `settled`, and each took the best burrow that was left on its turn.
pub spec fn Habitat.was_settled_in_turn(self, settled: [Spot], fostered: Set<Spot>) -> Bool {
  stayed = @nests.size - settled.size
  stayed >= 0 and @nests[stayed..] == settled and every turn in stayed..@nests.size {
    @with_first(turn).choose_burrow(fostered) == @nests[turn]
  }
}

pub proof fn takes_next_turn(
  before: Habitat,
  after: Habitat,
  settled: [Spot],
  spot: Spot,
  fostered: Set<Spot>,
) {
  require before.was_settled_in_turn(settled, fostered) and before.choose_burrow(fostered) == spot
  require after == Habitat { ..before, nests: after.nests } and after.nests == before.nests + [spot]
  claim after.was_settled_in_turn(settled + [spot], fostered)
}
