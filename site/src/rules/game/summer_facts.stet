// What's true partway through `Game.run_summer`. Its proof steps state these, and none of it runs.
part of game

// Every pair and every relocated chick has a burrow, and they never share one.
spec fn all_have_burrows(nests: Map<Spot, Pair>, fostered: Set<Spot>, grounds: Grounds) -> Bool {
  (every spot, _ in nests { grounds.holds(spot, :burrow) })
    and every spot in fostered { grounds.holds(spot, :burrow) and not nests.has(spot) }
}

// Each of these pairs is where it was in spring, and came through the winter.
spec fn are_survivors(nests: Map<Spot, Pair>, spring: Game, lost: [Band]) -> Bool {
  every spot, pair in nests {
    spring.colony.nests.get(spot) == pair and not lost.has(pair.female) and not lost.has(pair.male)
  }
}

// If there's a nest for the young birds to see, one of the spring's pairs has come through.
proof fn survivor_is_seen(nests: Map<Spot, Pair>, spring: Game, lost: [Band], grounds: Grounds) {
  require are_survivors(nests, spring, lost)
  require every spot, _ in nests { grounds.holds(spot, :burrow) }
  claim nests.is_empty() or any spot, pair in spring.colony.nests {
    not lost.has(pair.female) and not lost.has(pair.male) and grounds.fixtures.has(spot)
  }

  // The first nest will do.
  if nests.size > 0 { prove nests.has(nests.keys()[0]) }
}

// Each brood is a relocated chick or its own pair's egg, and every pair has one unless it was
// driven out.
spec fn are_broods_of(
  broods: Map<Spot, Brood>,
  nests: Map<Spot, Pair>,
  fostered: Set<Spot>,
  driven_out: [Pair],
) -> Bool {
  (every spot, brood in broods {
    if brood.parents is some(pair) {
      nests.get(spot) == pair and not driven_out.has(pair)
    } else {
      fostered.has(spot)
    }
  }) and every spot, pair in nests { driven_out.has(pair) or broods.has(spot) }
}
