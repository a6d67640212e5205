// Which stretch of boardwalk joins which, and how they're joined up afresh when one of them goes.
part of grounds

spec fn is_walkway(fixtures: Map<Spot, Fixture>, spot: Spot) -> Bool {
  spot == jetty or (fixtures.get(spot) is some(fixture) and fixture.kind == :boardwalk)
}

// Whether a stretch of boardwalk is joined to the jetty through this square.
pub fn Grounds.is_joined(self, spot: Spot) -> Bool {
  @fixtures.any((_, fixture) => fixture.joins == spot)
}

// What a new stretch joins. If it touches several walkways, the order of `Spot.sides` decides.
fn Grounds.walkway_beside(self, spot: Spot) -> Spot? {
  spot.sides().first_where(side => side == jetty or @holds(side, :boardwalk))
}

// The squares that a visitor crosses to get from the jetty to this one.
pub fn Grounds.route_to(self, spot: Spot) -> List<Spot> {
  var route: List<Spot> = [spot], here = spot
  for _ in 0..@fixtures.size {
    here = @fixtures.get(here)?.joins else break
    route.push(here)
  }

  route.reversed()
}

// A walker who follows the joins from here gets to the jetty, without crossing any square twice.
spec fn leads_to_jetty(uncrossed: SpecMap<Spot, Fixture>, spot: Spot) -> Bool {
  decreases uncrossed.size()

  if spot == jetty { return true }
  next = uncrossed.get(spot)?.joins else return false
  leads_to_jetty(uncrossed.without(spot), next)
}

// This is ordinary code so that a saved game can be checked as it's read.
fn reaches_jetty(fixtures: Map<Spot, Fixture>, spot: Spot) -> Bool {
  claim result == leads_to_jetty(SpecMap.of(fixtures), spot)
  claim terminates

  var uncrossed = copy fixtures, here = spot
  while here != jetty {
    invariant leads_to_jetty(SpecMap.of(uncrossed), here)
      == leads_to_jetty(SpecMap.of(fixtures), spot)
    decreases uncrossed.size

    spec (before, left) = (SpecMap.of(uncrossed), here)
    here = uncrossed.swap_remove(here)?.joins else return false
    proof walk_survives(before.without(left), SpecMap.of(uncrossed), here)
  }

  true
}

// A walker could get from here to the jetty over these stretches, whichever of them join which.
spec fn has_way(stretches: SpecSet<Spot>, spot: Spot) -> Bool {
  decreases stretches.size()

  spot == jetty
    or (stretches.has(spot) and any side: Spot {
      spot.touches(side) and has_way(stretches.without(spot), side)
    })
}

spec fn all_have_ways(stretches: SpecSet<Spot>) -> Bool {
  every spot: Spot {
    if stretches.has(spot) { has_way(stretches, spot) }
  }
}

// Where a thing goes when it leaves its square.
type Destination = away | square(Spot)

// Where the boardwalk would be if a thing were carried to another square, or else taken away.
spec fn Grounds.stretches_after(self, from: Spot, to: Destination) -> SpecSet<Spot> {
  rest = SpecSet.of(@fixtures.keys()).filter(spot => spot != from and @holds(spot, :boardwalk))
  if to is :square(spot) and @holds(from, :boardwalk) { rest.with_key(spot) } else { rest }
}

// Lifts a thing, and any boardwalk that's joined to the jetty through it.
fn Grounds.lift_with_branches(edit self, spot: Spot) {
  claim not @fixtures.has(spot)
  claim every other, fixture in @fixtures { old @fixtures.get(other) == fixture }
  claim every other, fixture in old @fixtures {
    other == spot or @fixtures.has(other) or fixture.kind == :boardwalk
  }

  claim if not old @is_joined(spot) { @differs_only_at(spot, old self) }

  for side in spot.sides() {
    if @fixtures.get(side)?.joins == spot { @lift_with_branches(side) }
  }

  @delete_unjoined(spot)
}

// Puts things down with their ages, each stretch of boardwalk once it has another to join. Returns
// any that are left over.
fn Grounds.put_down(edit self, things: Map<Spot, Fixture>) -> Map<Spot, Fixture> {
  claim every spot, thing in result {
    things.get(spot) == thing and not @has_room_for(thing.kind, spot)
  }

  claim every spot: Spot {
    is_laid = things.has(spot) and not result.has(spot)
    thing_at(@fixtures, spot) == thing_at(if is_laid { things } else { old @fixtures }, spot)
  }

  // Nothing changes unless there's room for one of them.
  spec can_start = any spot, thing in things { old @has_room_for(thing.kind, spot) }
  claim can_start or (identical(self, old self) and identical(result, things))

  var waiting = copy things
  loop {
    invariant can_start or (identical(self, old self) and identical(waiting, things))
    invariant every spot, thing in waiting { things.get(spot) == thing }
    invariant every spot: Spot {
      is_laid = things.has(spot) and not waiting.has(spot)
      thing_at(@fixtures, spot) == thing_at(if is_laid { things } else { old @fixtures }, spot)
    }

    next = waiting.keys()
        .first_where(spot => @objection_to_adding(waiting[spot].kind, spot) is none)
      else return waiting
    @add(waiting[next].kind, next, waiting[next].built) catch _ { panic("there was room") }
    waiting.swap_remove(next)
  }
}

// The grounds once a thing has been carried to another square, or taken away. A boardwalk beyond it
// is laid again, since it may reach the jetty by another way. It's none if some stretch then can't.
fn Grounds.after_sending(self, from: Spot, to: Destination) -> Grounds? {
  proved require @fixtures.has(from)
    and if to is :square(spot) { @has_room_for(@fixtures[from].kind, spot) }
  spec stretches = @stretches_after(from, to)
  claim (result is not none) == (not @holds(from, :boardwalk) or all_have_ways(stretches))
  claim if result is some(after) {
    if to is :square(spot) {
      after.has_carried(from, spot, self)
    } else {
      not after.fixtures.has(from) and after.keeps_all_but(from, self)
    }
  }

  var rest = copy self
  rest.lift_with_branches(from)
  var lifted = @fixtures.filter((spot, _) => spot != from and not rest.fixtures.has(spot))
  if to is :square(spot) { lifted[spot] = @fixtures[from] }
  prove every spot: Spot {
    (if lifted.has(spot) { lifted.get(spot) } else { rest.fixtures.get(spot) })
      == if to == :square(spot) {
        @fixtures.get(from)
      } else if spot == from {
        none
      } else {
        @fixtures.get(spot)
      }
  }

  left_over = rest.put_down(lifted)
  prove every spot: Spot {
    if left_over.has(spot) {
      not rest.fixtures.has(spot) and lifted.get(spot) == left_over.get(spot)
    }
  }

  prove every spot: Spot {
    stretches.has(spot)
      == if to == :square(spot) {
        @holds(from, :boardwalk)
      } else {
        spot != from and @holds(spot, :boardwalk)
      }
  }

  if not left_over.is_empty() {
    proof is_marooned(SpecSet.of(left_over.keys()), stretches, left_over.keys()[0])
    return none
  }

  prove every spot: Spot {
    if stretches.has(spot) { has_way(stretches, spot) }
  } by {
    joins_make_way(SpecMap.of(rest.fixtures), stretches, spot)
  }

  rest
}
