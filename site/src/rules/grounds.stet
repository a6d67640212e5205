// What the warden has put on the island, and where each thing may go.
import json { Json }
import ./colony { Year }
import ./island { Spot, Terrain, jetty }
import ./refusal { Refusal }

pub table Kind | label: Str  | price: Int {
  decoy        | "Decoy"     | 40
  burrow       | "Burrow"    | 50
  boardwalk    | "Boardwalk" | 30
  scarecrow    | "Scarecrow" | 150
  wall         | "Wall"      | 150
}

// A boardwalk grows from the jetty like a tree, and `joins` is the square one step closer to it.
pub data Fixture { kind: Kind, built: Year, joins: Spot? = none }

pub type Grounds { pub readonly fixtures: Map<Spot, Fixture> }
  // Nothing stands in the sea, or on a roost, the lighthouse or the jetty. No burrow is in bare
  // rock.
  claim every spot, fixture in @fixtures { has_footing(fixture.kind, spot) }
  // Each stretch of boardwalk joins the jetty or another stretch, edge to edge.
  claim every spot, fixture in @fixtures {
    if fixture.joins is some(next) {
      fixture.kind == :boardwalk and spot.touches(next) and is_walkway(@fixtures, next)
    } else {
      fixture.kind != :boardwalk
    }
  }
  // Following those joins ends at the jetty, and never goes round in a ring.
  // allow(slow-guard): the island has only 160 squares.
  claim every spot, fixture in @fixtures {
    if fixture.kind == :boardwalk { reaches_jetty(@fixtures, spot) }
  }

pub Grounds is Json

pub spec fn has_footing(kind: Kind, spot: Spot) -> Bool {
  spot.terrain() is :turf | :boulders or (spot.terrain() == :rock and kind != :burrow)
}

spec fn is_walkway(fixtures: Map<Spot, Fixture>, spot: Spot) -> Bool {
  spot == jetty or (fixtures.get(spot) is some(fixture) and fixture.kind == :boardwalk)
}

// A walker who follows the joins from here gets to the jetty, without crossing any square twice.
spec fn leads_to_jetty(uncrossed: SpecMap<Spot, Fixture>, spot: Spot) -> Bool {
  decreases uncrossed.size()

  if spot == jetty { return true }
  next = uncrossed.get(spot)?.joins else return false
  leads_to_jetty(uncrossed.without(spot), next)
}

// This is ordinary code so that a saved game can be checked as it's read.
fn reaches_jetty(fixtures: Map<Spot, Fixture>, spot: Spot) -> Bool {
  claim result == leads_to_jetty(SpecMap.of(fixtures), spot)
  claim terminates

  var uncrossed = copy fixtures, here = spot
  while here != jetty {
    invariant leads_to_jetty(SpecMap.of(uncrossed), here)
      == leads_to_jetty(SpecMap.of(fixtures), spot)
    decreases uncrossed.size

    spec (before, left) = (SpecMap.of(uncrossed), here)
    here = uncrossed.swap_remove(here)?.joins else return false
    proof walk_survives(before.without(left), SpecMap.of(uncrossed), here)
  }

  true
}

// A walk isn't spoiled by new things, or by the loss of others that nothing joins.
proof fn walk_survives(before: SpecMap<Spot, Fixture>, after: SpecMap<Spot, Fixture>, spot: Spot) {
  require after.get(spot) == before.get(spot) or not before.has(spot)
  require every _, fixture in before {
    if fixture.joins is some(next) and before.has(next) { after.get(next) == before.get(next) }
  }

  decreases before.size()
  claim if leads_to_jetty(before, spot) { leads_to_jetty(after, spot) }

  if before.get(spot)?.joins is some(next) {
    walk_survives(before.without(spot), after.without(spot), next)
  }
}

table can_stand(kind: Kind, terrain: Terrain) -> Bool {
  _       | :turf or :boulders => true
  :burrow | _                  => false
  _       | :rock              => true
  _       | _                  => false
}

pub fn Grounds.new() -> Grounds { Grounds { fixtures: Map() } }

pub fn Grounds.holds(self, spot: Spot, kind: Kind) -> Bool {
  @fixtures.get(spot) is some(fixture) and fixture.kind == kind
}

// The squares that hold this kind of thing, in reading order.
pub fn Grounds.all(self, kind: Kind) -> List<Spot> {
  claim every spot: Spot { result.has(spot) == @holds(spot, kind) }

  prove every spot: Spot { island.spots.has(spot) } by { island.is_listed(spot) }
  island.spots.filter(spot => @holds(spot, kind))
}

pub fn Grounds.count(self, kind: Kind) -> Int {
  @fixtures.count((_, fixture) => fixture.kind == kind)
}

// Whether a stretch of boardwalk is joined to the jetty through this square.
pub fn Grounds.is_joined(self, spot: Spot) -> Bool {
  @fixtures.any((_, fixture) => fixture.joins == spot)
}

fn Grounds.walkway_beside(self, spot: Spot) -> Spot? {
  spot.sides().first_where(side => side == jetty or @holds(side, :boardwalk))
}

pub spec fn Grounds.has_room_for(self, kind: Kind, spot: Spot) -> Bool {
  not @fixtures.has(spot)
    and has_footing(kind, spot)
    and (kind != :boardwalk
      or any side: Spot { spot.touches(side) and is_walkway(@fixtures, side) })
}

// A walker could get from here to the jetty over these stretches, whichever of them join which.
spec fn has_way(stretches: SpecSet<Spot>, spot: Spot) -> Bool {
  decreases stretches.size()

  spot == jetty
    or (stretches.has(spot) and any side: Spot {
      spot.touches(side) and has_way(stretches.without(spot), side)
    })
}

spec fn all_have_ways(stretches: SpecSet<Spot>) -> Bool {
  every spot: Spot {
    if stretches.has(spot) { has_way(stretches, spot) }
  }
}

// Following the joins is one such way.
proof fn joins_make_way(fixtures: SpecMap<Spot, Fixture>, stretches: SpecSet<Spot>, spot: Spot) {
  require every other, fixture in fixtures {
    if fixture.joins is some(next) { stretches.has(other) and other.touches(next) }
  }

  decreases fixtures.size()
  claim if leads_to_jetty(fixtures, spot) { has_way(stretches, spot) }

  if fixtures.get(spot)?.joins is some(next) {
    joins_make_way(fixtures.without(spot), stretches.without(spot), next)
  }
}

// There's no way out of a group that touches neither the jetty nor any other stretch.
proof fn is_marooned(group: SpecSet<Spot>, stretches: SpecSet<Spot>, spot: Spot) {
  require not group.has(jetty) and (group.has(spot) or (spot != jetty and not stretches.has(spot)))
  require every member: Spot {
    every side: Spot {
      if group.has(member) and member.touches(side) {
        side != jetty and (group.has(side) or not stretches.has(side))
      }
    }
  }

  decreases stretches.size()
  claim not has_way(stretches, spot)

  if stretches.has(spot) {
    prove every side: Spot {
      if spot.touches(side) { not has_way(stretches.without(spot), side) }
    } by {
      if spot.touches(side) { is_marooned(group, stretches.without(spot), side) }
    }
  }
}

// Where the boardwalk would be if a thing were carried to another square, or else taken away.
spec fn Grounds.stretches_after(self, from: Spot, to: Spot?) -> SpecSet<Spot> {
  rest = SpecSet.of(@fixtures.keys()).filter(spot => spot != from and @holds(spot, :boardwalk))
  if to is some(spot) and @holds(from, :boardwalk) { rest.with_key(spot) } else { rest }
}

pub spec fn Grounds.can_spare(self, spot: Spot) -> Bool {
  @fixtures.has(spot)
    and (not @holds(spot, :boardwalk) or all_have_ways(@stretches_after(spot, none)))
}

pub spec fn Grounds.differs_only_at(self, spot: Spot, earlier: Grounds) -> Bool {
  every other: Spot {
    other == spot or @fixtures.get(other) == earlier.fixtures.get(other)
  }
}

// Every other square has the same thing, of the same age. A boardwalk may be joined up afresh.
pub spec fn Grounds.keeps_all_but(self, spot: Spot, earlier: Grounds) -> Bool {
  (earlier.is_joined(spot) or @differs_only_at(spot, earlier)) and every other: Spot {
    other == spot or thing_at(@fixtures, other) == thing_at(earlier.fixtures, other)
  }
}

// What's on a square, and the year that it was built.
spec fn thing_at(fixtures: Map<Spot, Fixture>, spot: Spot) -> (Kind, Year)? {
  fixture = try fixtures.get(spot)
  (fixture.kind, fixture.built)
}

// One thing has gone to an empty square, and every other is where it was. All have kept their ages.
pub spec fn Grounds.has_carried(self, from: Spot, to: Spot, earlier: Grounds) -> Bool {
  earlier.fixtures.has(from)
    and not earlier.fixtures.has(to)
    and not @fixtures.has(from)
    and thing_at(@fixtures, to) == thing_at(earlier.fixtures, from)
    and every other: Spot {
      other == from
        or other == to
        or thing_at(@fixtures, other) == thing_at(earlier.fixtures, other)
    }
}

pub spec fn Grounds.can_carry(self, from: Spot, to: Spot) -> Bool {
  thing = @fixtures.get(from) else return false
  @has_room_for(thing.kind, to)
    and (thing.kind != :boardwalk or all_have_ways(@stretches_after(from, to)))
}

pub fn Grounds.objection_to_adding(self, kind: Kind, spot: Spot) -> Refusal? {
  claim (result is none) == @has_room_for(kind, spot)

  if @fixtures.has(spot) { return :taken }
  if kind == :burrow and spot.terrain() == :rock { return :too_hard }
  if not can_stand(kind, spot.terrain()) { return :wrong_ground }
  if kind == :boardwalk and @walkway_beside(spot) is none { return :adrift }
  none
}

pub fn Grounds.objection_to_taking_away(self, spot: Spot) -> Refusal? {
  claim (result is none) == @can_spare(spot)

  if not @fixtures.has(spot) { return :nothing_there }
  if @after_lifting(spot, none) is none { return :strands_walkers }
  none
}

pub fn Grounds.add(edit self, kind: Kind, spot: Spot, year: Year) {
  claim succeeds == old @has_room_for(kind, spot)
  claim if fails { identical(self, old self) }
  claim if succeeds {
    @fixtures.get(spot) is some(added) and added.kind == kind and added.built == year
  }

  claim @differs_only_at(spot, old self)

  if @objection_to_adding(kind, spot) is some(refusal) { fail refusal }
  joins = if kind == :boardwalk { @walkway_beside(spot) } else { none }
  spec before = SpecMap.of(@fixtures)
  @fixtures[spot] = Fixture { kind, built: year, joins }
  spec after = SpecMap.of(@fixtures)
  proof if joins is some(next) { walk_survives(before, after.without(spot), next) }
  prove every other, fixture in @fixtures {
    if fixture.kind == :boardwalk and other != spot { leads_to_jetty(after, other) }
  } by {
    walk_survives(before, after, other)
  }
}

pub fn Grounds.take_away(edit self, spot: Spot) {
  claim succeeds == old @can_spare(spot)
  claim if fails { identical(self, old self) } else { not @fixtures.has(spot) }
  claim @keeps_all_but(spot, old self)

  if @objection_to_taking_away(spot) is some(refusal) { fail refusal }
  self = @after_lifting(spot, none) else panic("there was no objection")
}

fn Grounds.delete_unjoined(edit self, spot: Spot) {
  claim not @fixtures.has(spot) and @differs_only_at(spot, old self)

  if @is_joined(spot) { panic("a boardwalk joins this square") }
  spec before = SpecMap.of(@fixtures)
  _ = @fixtures.swap_remove(spot)
  spec after = SpecMap.of(@fixtures)
  prove every other, fixture in @fixtures {
    if fixture.kind == :boardwalk { leads_to_jetty(after, other) }
  } by {
    walk_survives(before, after, other)
  }
}

// Takes up a thing, and any boardwalk that's joined to the jetty through it.
fn Grounds.lift_with_branches(edit self, spot: Spot) {
  claim not @fixtures.has(spot)
  claim every other, fixture in @fixtures { old @fixtures.get(other) == fixture }
  claim every other, fixture in old @fixtures {
    other == spot or @fixtures.has(other) or fixture.kind == :boardwalk
  }

  claim if not old @is_joined(spot) { @differs_only_at(spot, old self) }

  for side in spot.sides() {
    if @fixtures.get(side)?.joins == spot { @lift_with_branches(side) }
  }

  @delete_unjoined(spot)
}

// Puts things down with their ages, each stretch of boardwalk once it has another to join. Returns
// any that are left over.
fn Grounds.put_down(edit self, things: Map<Spot, Fixture>) -> Map<Spot, Fixture> {
  claim every spot, thing in result {
    things.get(spot) == thing and not @has_room_for(thing.kind, spot)
  }

  claim every spot: Spot {
    is_laid = things.has(spot) and not result.has(spot)
    thing_at(@fixtures, spot) == thing_at(if is_laid { things } else { old @fixtures }, spot)
  }

  // Nothing changes unless there's room for one of them.
  spec can_start = any spot, thing in things { old @has_room_for(thing.kind, spot) }
  claim can_start or (identical(self, old self) and identical(result, things))

  var waiting = copy things
  loop {
    invariant can_start or (identical(self, old self) and identical(waiting, things))
    invariant every spot, thing in waiting { things.get(spot) == thing }
    invariant every spot: Spot {
      is_laid = things.has(spot) and not waiting.has(spot)
      thing_at(@fixtures, spot) == thing_at(if is_laid { things } else { old @fixtures }, spot)
    }

    next = waiting.keys()
        .first_where(spot => @objection_to_adding(waiting[spot].kind, spot) is none)
      else return waiting
    @add(waiting[next].kind, next, waiting[next].built) catch _ { panic("there was room") }
    waiting.swap_remove(next)
  }
}

// The grounds once a thing has been carried to another square, or with no `to`, taken away. A
// boardwalk beyond it is laid again, since it may reach the jetty by another way.
fn Grounds.after_lifting(self, from: Spot, to: Spot?) -> Grounds? {
  proved require @fixtures.has(from)
    and if to is some(spot) { @has_room_for(@fixtures[from].kind, spot) }
  spec stretches = @stretches_after(from, to)
  claim (result is not none) == (not @holds(from, :boardwalk) or all_have_ways(stretches))
  claim if result is some(after) {
    if to is some(spot) {
      after.has_carried(from, spot, self)
    } else {
      not after.fixtures.has(from) and after.keeps_all_but(from, self)
    }
  }

  var rest = copy self
  rest.lift_with_branches(from)
  var lifted = @fixtures.filter((spot, _) => spot != from and not rest.fixtures.has(spot))
  if to is some(spot) { lifted[spot] = @fixtures[from] }
  prove every spot: Spot {
    (if lifted.has(spot) { lifted.get(spot) } else { rest.fixtures.get(spot) })
      == if to == spot {
        @fixtures.get(from)
      } else if spot == from {
        none
      } else {
        @fixtures.get(spot)
      }
  }

  left_over = rest.put_down(lifted)
  prove every spot: Spot {
    if left_over.has(spot) {
      not rest.fixtures.has(spot) and lifted.get(spot) == left_over.get(spot)
    }
  }

  prove every spot: Spot {
    stretches.has(spot)
      == if to == spot {
        @holds(from, :boardwalk)
      } else {
        spot != from and @holds(spot, :boardwalk)
      }
  }

  if not left_over.is_empty() {
    proof is_marooned(SpecSet.of(left_over.keys()), stretches, left_over.keys()[0])
    return none
  }

  prove every spot: Spot {
    if stretches.has(spot) { has_way(stretches, spot) }
  } by {
    joins_make_way(SpecMap.of(rest.fixtures), stretches, spot)
  }

  rest
}

pub fn Grounds.objection_to_carrying(self, from: Spot, to: Spot) -> Refusal? {
  claim (result is none) == @can_carry(from, to)
  claim if result == Refusal.strands_walkers { not @can_spare(from) }

  thing = @fixtures.get(from) else return :nothing_to_move
  if @objection_to_adding(thing.kind, to) is some(refusal) { return refusal }
  if @after_lifting(from, to) is not none { return none }

  // If it strands no other stretch, it would be adrift itself.
  @objection_to_taking_away(from) else Refusal.adrift
}

pub fn Grounds.carry(edit self, from: Spot, to: Spot) {
  claim succeeds == old @can_carry(from, to)
  claim if fails { identical(self, old self) } else { @has_carried(from, to, old self) }

  if @objection_to_carrying(from, to) is some(refusal) { fail refusal }
  self = @after_lifting(from, to) else panic("there was no objection")
}

// Empties some squares that have no boardwalk, and returns what was on them.
pub fn Grounds.lose_to_storm(edit self, squares: [Spot]) -> Map<Spot, Kind> {
  proved require every spot in squares { not @holds(spot, :boardwalk) }

  claim every spot: Spot {
    if squares.has(spot) {
      not @fixtures.has(spot) and result.get(spot) == old @fixtures.get(spot)?.kind
    } else {
      @fixtures.get(spot) == old @fixtures.get(spot) and not result.has(spot)
    }
  }

  var wrecked = Map<Spot, Kind>()
  for spot in squares {
    fixture = @fixtures.get(spot) else continue
    wrecked[spot] = fixture.kind
    @delete_unjoined(spot)
  }

  wrecked
}

// The squares that a visitor crosses to get from the jetty to this one.
pub fn Grounds.route_to(self, spot: Spot) -> List<Spot> {
  var route: List<Spot> = [spot], here = spot
  for _ in 0..@fixtures.size {
    here = @fixtures.get(here)?.joins else break
    route.push(here)
  }

  route.reversed()
}
