// What the warden has put on the island, and where each thing may go.
import json { Json }
import ./colony { Year }
import ./island { Spot, Terrain, jetty }

pub table Kind | label: Str  | price: Int {
  decoy        | "Decoy"     | 40
  burrow       | "Burrow"    | 50
  boardwalk    | "Boardwalk" | 30
  scarecrow    | "Scarecrow" | 150
}

// A boardwalk grows from the jetty like a tree, and `joins` is the square one step closer to it.
pub data Fixture { kind: Kind, built: Year, joins: Spot? = none }

pub type Grounds { pub readonly fixtures: Map<Spot, Fixture> }
pub Grounds is Json

pub table Refusal | message: Str {
  wrong_ground    | "That can't go on this ground."
  too_hard        | "Burrows need turf or boulders."
  taken           | "There's something here already."
  adrift          | "A boardwalk has to join the jetty or another boardwalk, edge to edge."
  too_dear        | "The fund can't pay for that."
  no_burrow       | "A chick needs a burrow. Dig one first."
  occupied        | "This burrow is occupied."
  no_permit       | "That's all the chicks that this year's permit allows."
  nothing_there   | "There's nothing of yours here to take away."
  strands_walkers | "That would cut off the rest of the boardwalk. Start from its far end."
}

table can_stand(kind: Kind, terrain: Terrain) -> Bool {
  _       | :turf or :boulders => true
  :burrow | _                  => false
  _       | :rock              => true
  _       | _                  => false
}

pub fn Grounds.new() -> Grounds { Grounds { fixtures: Map() } }

pub fn Grounds.holds(self, spot: Spot, kind: Kind) -> Bool {
  @fixtures.get(spot) is some(fixture) and fixture.kind == kind
}

// The squares that hold this kind of thing, in reading order.
pub fn Grounds.all(self, kind: Kind) -> List<Spot> {
  island.spots.filter(spot => @holds(spot, kind))
}

pub fn Grounds.count(self, kind: Kind) -> Int {
  @fixtures.count((_, fixture) => fixture.kind == kind)
}

fn Grounds.walkway_beside(self, spot: Spot) -> Spot? {
  spot.sides().first_where(side => side == jetty or @holds(side, :boardwalk))
}

pub fn Grounds.objection_to_adding(self, kind: Kind, spot: Spot) -> Refusal? {
  if @fixtures.has(spot) { return :taken }
  if kind == :burrow and spot.terrain() == :rock { return :too_hard }
  if not can_stand(kind, spot.terrain()) { return :wrong_ground }
  if kind == :boardwalk and @walkway_beside(spot) is none { return :adrift }
  none
}

pub fn Grounds.objection_to_removing(self, spot: Spot) -> Refusal? {
  if not @fixtures.has(spot) { return :nothing_there }
  if @fixtures.any((_, fixture) => fixture.joins == spot) { return :strands_walkers }
  none
}

pub fn Grounds.add(edit self, kind: Kind, spot: Spot, year: Year) {
  if @objection_to_adding(kind, spot) is some(refusal) { fail refusal }
  joins = if kind == :boardwalk { @walkway_beside(spot) } else { none }
  @fixtures[spot] = Fixture { kind, built: year, joins }
}

pub fn Grounds.remove(edit self, spot: Spot) {
  if @objection_to_removing(spot) is some(refusal) { fail refusal }
  _ = @fixtures.swap_remove(spot)
}

// The squares that a visitor crosses to get from the jetty to this one.
pub fn Grounds.route_to(self, spot: Spot) -> List<Spot> {
  var route: List<Spot> = [spot], here = spot
  for _ in 0..@fixtures.size {
    here = @fixtures.get(here)?.joins else break
    route.push(here)
  }

  route.reversed()
}
