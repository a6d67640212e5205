// What the warden has put on the island, and where each thing may go. How the boardwalk is kept
// joined to the jetty is in grounds/boardwalk.stet.
import json { Json }
import ./colony { Year }
import ./island { Spot, Terrain, jetty }
import ./refusal { Refusal }

part grounds/boardwalk, grounds/lemmas

pub table Kind | label: Str  | price: Int {
  decoy        | "Decoy"     | 40
  burrow       | "Burrow"    | 50
  boardwalk    | "Boardwalk" | 30
  scarecrow    | "Scarecrow" | 150
  wall         | "Wall"      | 150
}

// A boardwalk grows from the jetty like a tree, and `joins` is the square one step closer to it.
pub data Fixture { kind: Kind, built: Year, joins: Spot? = none }

pub type Grounds { pub readonly fixtures: Map<Spot, Fixture> }
  // Nothing stands in the sea, or on a roost, the lighthouse or the jetty. No burrow is in bare
  // rock.
  claim every spot, fixture in @fixtures { has_footing(fixture.kind, spot) }
  // Each stretch of boardwalk joins the jetty or another stretch, edge to edge.
  claim every spot, fixture in @fixtures {
    if fixture.joins is some(next) {
      fixture.kind == :boardwalk and spot.touches(next) and is_walkway(@fixtures, next)
    } else {
      fixture.kind != :boardwalk
    }
  }
  // Following those joins ends at the jetty, and never goes round in a ring.
  // allow(slow-guard): the island has only 160 squares.
  claim every spot, fixture in @fixtures {
    if fixture.kind == :boardwalk { reaches_jetty(@fixtures, spot) }
  }

pub Grounds is Json

pub spec fn has_footing(kind: Kind, spot: Spot) -> Bool {
  spot.terrain() is :turf | :boulders or (spot.terrain() == :rock and kind != :burrow)
}

table can_stand(kind: Kind, terrain: Terrain) -> Bool {
  _       | :turf or :boulders => true
  :burrow | _                  => false
  _       | :rock              => true
  _       | _                  => false
}

pub fn Grounds.new() -> Grounds { Grounds { fixtures: Map() } }

pub fn Grounds.holds(self, spot: Spot, kind: Kind) -> Bool {
  @fixtures.get(spot) is some(fixture) and fixture.kind == kind
}

// The squares that hold this kind of thing, in reading order.
pub fn Grounds.all(self, kind: Kind) -> List<Spot> {
  claim every spot: Spot { result.has(spot) == @holds(spot, kind) }

  prove every spot: Spot { island.spots.has(spot) } by { island.is_listed(spot) }
  island.spots.filter(spot => @holds(spot, kind))
}

pub fn Grounds.count(self, kind: Kind) -> Int {
  @fixtures.count((_, fixture) => fixture.kind == kind)
}

pub spec fn Grounds.has_room_for(self, kind: Kind, spot: Spot) -> Bool {
  not @fixtures.has(spot)
    and has_footing(kind, spot)
    and (kind != :boardwalk
      or any side: Spot { spot.touches(side) and is_walkway(@fixtures, side) })
}

pub fn Grounds.objection_to_adding(self, kind: Kind, spot: Spot) -> Refusal? {
  claim (result is none) == @has_room_for(kind, spot)

  if @fixtures.has(spot) { return :taken }
  if kind == :burrow and spot.terrain() == :rock { return :too_hard }
  if not can_stand(kind, spot.terrain()) { return :wrong_ground }
  if kind == :boardwalk and @walkway_beside(spot) is none { return :adrift }
  none
}

pub fn Grounds.add(edit self, kind: Kind, spot: Spot, year: Year) {
  claim succeeds == old @has_room_for(kind, spot)
  claim if fails { identical(self, old self) }
  claim if succeeds {
    @fixtures.get(spot) is some(added) and added.kind == kind and added.built == year
  }

  claim @differs_only_at(spot, old self)

  if @objection_to_adding(kind, spot) is some(refusal) { fail refusal }
  joins = if kind == :boardwalk { @walkway_beside(spot) } else { none }
  spec before = SpecMap.of(@fixtures)
  @fixtures[spot] = Fixture { kind, built: year, joins }
  spec after = SpecMap.of(@fixtures)
  proof if joins is some(next) { walk_survives(before, after.without(spot), next) }
  proof all_walks_survive(before, after)
}

pub spec fn Grounds.can_spare(self, spot: Spot) -> Bool {
  @fixtures.has(spot)
    and (not @holds(spot, :boardwalk) or all_have_ways(@stretches_after(spot, :away)))
}

pub fn Grounds.objection_to_taking_away(self, spot: Spot) -> Refusal? {
  claim (result is none) == @can_spare(spot)

  if not @fixtures.has(spot) { return :nothing_there }
  if @after_sending(spot, :away) is none { return :strands_walkers }
  none
}

// The Take away tool. Any boardwalk beyond the square is joined up afresh.
pub fn Grounds.take_away(edit self, spot: Spot) {
  claim succeeds == old @can_spare(spot)
  claim if fails { identical(self, old self) } else { not @fixtures.has(spot) }
  claim @keeps_all_but(spot, old self)

  if @objection_to_taking_away(spot) is some(refusal) { fail refusal }
  self = @after_sending(spot, :away) else panic("there was no objection")
}

pub spec fn Grounds.can_carry(self, from: Spot, to: Spot) -> Bool {
  thing = @fixtures.get(from) else return false
  @has_room_for(thing.kind, to)
    and (thing.kind != :boardwalk or all_have_ways(@stretches_after(from, :square(to))))
}

pub fn Grounds.objection_to_carrying(self, from: Spot, to: Spot) -> Refusal? {
  claim (result is none) == @can_carry(from, to)
  claim if result == Refusal.strands_walkers { not @can_spare(from) }

  thing = @fixtures.get(from) else return :nothing_to_move
  if @objection_to_adding(thing.kind, to) is some(refusal) { return refusal }
  if @after_sending(from, :square(to)) is not none { return none }

  // If it strands no other stretch, it would be adrift itself.
  @objection_to_taking_away(from) else Refusal.adrift
}

// The Move tool. Any boardwalk beyond the old square is joined up afresh.
pub fn Grounds.carry(edit self, from: Spot, to: Spot) {
  claim succeeds == old @can_carry(from, to)
  claim if fails { identical(self, old self) } else { @has_carried(from, to, old self) }

  if @objection_to_carrying(from, to) is some(refusal) { fail refusal }
  self = @after_sending(from, :square(to)) else panic("there was no objection")
}

// Empties some squares that have no boardwalk, and returns what was on them.
pub fn Grounds.lose_to_storm(edit self, squares: [Spot]) -> Map<Spot, Kind> {
  proved require every spot in squares { not @holds(spot, :boardwalk) }

  claim every spot: Spot {
    if squares.has(spot) {
      not @fixtures.has(spot) and result.get(spot) == old @fixtures.get(spot)?.kind
    } else {
      @fixtures.get(spot) == old @fixtures.get(spot) and not result.has(spot)
    }
  }

  var wrecked = Map<Spot, Kind>()
  for spot in squares {
    fixture = @fixtures.get(spot) else continue
    wrecked[spot] = fixture.kind
    @delete_unjoined(spot)
  }

  wrecked
}

// Every way of emptying a square ends here, once no stretch is joined to the jetty through it.
fn Grounds.delete_unjoined(edit self, spot: Spot) {
  claim not @fixtures.has(spot) and @differs_only_at(spot, old self)

  if @is_joined(spot) { panic("a boardwalk joins this square") }
  spec before = SpecMap.of(@fixtures)
  _ = @fixtures.swap_remove(spot)
  proof all_walks_survive(before, SpecMap.of(@fixtures))
}

pub spec fn Grounds.differs_only_at(self, spot: Spot, earlier: Grounds) -> Bool {
  every other: Spot {
    other == spot or @fixtures.get(other) == earlier.fixtures.get(other)
  }
}

// Every other square has the same thing, of the same age. A boardwalk may be joined up afresh.
pub spec fn Grounds.keeps_all_but(self, spot: Spot, earlier: Grounds) -> Bool {
  (earlier.is_joined(spot) or @differs_only_at(spot, earlier)) and every other: Spot {
    other == spot or thing_at(@fixtures, other) == thing_at(earlier.fixtures, other)
  }
}

// What's on a square, and the year that it was built.
spec fn thing_at(fixtures: Map<Spot, Fixture>, spot: Spot) -> (Kind, Year)? {
  fixture = try fixtures.get(spot)
  (fixture.kind, fixture.built)
}

// One thing has gone to an empty square, and every other is where it was. All have kept their ages.
pub spec fn Grounds.has_carried(self, from: Spot, to: Spot, earlier: Grounds) -> Bool {
  earlier.fixtures.has(from)
    and not earlier.fixtures.has(to)
    and not @fixtures.has(from)
    and thing_at(@fixtures, to) == thing_at(earlier.fixtures, from)
    and every other: Spot {
      other == from
        or other == to
        or thing_at(@fixtures, other) == thing_at(earlier.fixtures, other)
    }
}
