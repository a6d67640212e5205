// The lemmas behind the claims that all of the boardwalk reaches the jetty. None of this runs.
part of grounds

// A walk isn't spoiled by new things, or by the loss of others that nothing joins.
proof fn walk_survives(before: SpecMap<Spot, Fixture>, after: SpecMap<Spot, Fixture>, spot: Spot) {
  require after.get(spot) == before.get(spot) or not before.has(spot)
  require every _, fixture in before {
    if fixture.joins is some(next) and before.has(next) { after.get(next) == before.get(next) }
  }

  decreases before.size()
  claim if leads_to_jetty(before, spot) { leads_to_jetty(after, spot) }

  if before.get(spot)?.joins is some(next) {
    walk_survives(before.without(spot), after.without(spot), next)
  }
}

// The same, for every walk at once.
proof fn all_walks_survive(before: SpecMap<Spot, Fixture>, after: SpecMap<Spot, Fixture>) {
  require every _, fixture in before {
    if fixture.joins is some(next) and before.has(next) { after.get(next) == before.get(next) }
  }

  claim every spot, fixture in after {
    if before.get(spot) == fixture and leads_to_jetty(before, spot) { leads_to_jetty(after, spot) }
  }

  // Take the walks one at a time.
  prove every spot, fixture in after {
    if before.get(spot) == fixture and leads_to_jetty(before, spot) { leads_to_jetty(after, spot) }
  } by {
    if before.get(spot) == fixture { walk_survives(before, after, spot) }
  }
}

// Following the joins is one such way.
proof fn joins_make_way(fixtures: SpecMap<Spot, Fixture>, stretches: SpecSet<Spot>, spot: Spot) {
  require every other, fixture in fixtures {
    if fixture.joins is some(next) { stretches.has(other) and other.touches(next) }
  }

  decreases fixtures.size()
  claim if leads_to_jetty(fixtures, spot) { has_way(stretches, spot) }

  if fixtures.get(spot)?.joins is some(next) {
    joins_make_way(fixtures.without(spot), stretches.without(spot), next)
  }
}

// There's no way out of a group that touches neither the jetty nor any other stretch.
proof fn is_marooned(group: SpecSet<Spot>, stretches: SpecSet<Spot>, spot: Spot) {
  require not group.has(jetty) and (group.has(spot) or (spot != jetty and not stretches.has(spot)))
  require every member: Spot {
    every side: Spot {
      if group.has(member) and member.touches(side) {
        side != jetty and (group.has(side) or not stretches.has(side))
      }
    }
  }

  decreases stretches.size()
  claim not has_way(stretches, spot)

  if stretches.has(spot) {
    prove every side: Spot {
      if spot.touches(side) { not has_way(stretches.without(spot), side) }
    } by {
      if spot.touches(side) { is_marooned(group, stretches.without(spot), side) }
    }
  }
}
