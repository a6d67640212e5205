// What a storm does to the island and its birds.
import ./colony { Colony, Pair, is_unscathed, nobody_settled }
import ./grounds { Grounds, Kind }
import ./homes
import ./island { Spot }
import ./storm { Wind }

// Each of these is in reading order.
pub data Wreckage {
  wind: Wind,
  wrecked: Map<Spot, Kind>,
  driven_out: Map<Spot, Pair>,
  // The wrecked burrows that held relocated chicks.
  chicks_lost: List<Spot>,
}

// Whatever was on a wrecked square is now in the record instead, and every other square is
// untouched.
pub spec fn Wreckage.accounts_for(
  self,
  before: Grounds,
  after: Grounds,
  fostered: Set<Spot>,
) -> Bool {
  every spot: Spot {
    if @wrecked.get(spot) is some(kind) {
      before.holds(spot, kind)
        and not after.fixtures.has(spot)
        and @chicks_lost.has(spot) == fostered.has(spot)
    } else {
      after.fixtures.get(spot) == before.fixtures.get(spot) and not @chicks_lost.has(spot)
    }
  }
}

pub fn strike(
  wind: Wind,
  edit grounds: Grounds,
  edit colony: Colony,
  fostered: Set<Spot>,
) -> Wreckage {
  claim result.wind == wind
  claim nobody_settled(old colony, colony)
  claim every i, was in old colony.birds { is_unscathed(was, colony.birds[i]) }
  claim homes.are_seeking(result.driven_out.values(), colony)
  claim every spot: Spot {
    result.wrecked.has(spot) == wind.would_wreck(spot, old grounds)
  }

  claim result.accounts_for(old grounds, grounds, fostered)
  claim every spot: Spot {
    if result.wrecked.has(spot) {
      not colony.nests.has(spot) and result.driven_out.get(spot) == old colony.nests.get(spot)
    } else {
      colony.nests.get(spot) == old colony.nests.get(spot) and not result.driven_out.has(spot)
    }
  }

  victims = wind.threat(grounds).victims
  Wreckage {
    wind,
    wrecked: grounds.lose_to_storm(victims),
    driven_out: homes.drive_out(edit colony, victims),
    chicks_lost: victims.filter(spot => fostered.has(spot)),
  }
}
