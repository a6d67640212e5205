// Who leaves a burrow, who pairs up, and who moves in where. None of it is left to luck. Start with
// `find_homes`, at the end.
import ./colony { Band, Bird, Colony, Pair, Sex, is_unscathed, nobody_settled, same_register }
import ./grounds { Grounds }
import ./habitat { Boats, Habitat }
import ./island { Spot }

// Each is a female and a male with no burrow, and no bird is in two of them.
pub spec fn are_seeking(pairs: [Pair], colony: Colony) -> Bool {
  every i, pair in pairs {
    colony.is_single(pair.female, :female)
      and colony.is_single(pair.male, :male)
      and every earlier in 0..i {
        pairs[earlier].female != pair.female and pairs[earlier].male != pair.male
      }
  }
}

// Puts the pairs out of some wrecked burrows, and returns them in the same order.
pub fn drive_out(edit colony: Colony, wrecked: [Spot]) -> Map<Spot, Pair> {
  claim nobody_settled(old colony, colony)
  claim every i, was in old colony.birds { is_unscathed(was, colony.birds[i]) }
  claim are_seeking(result.values(), colony)
  claim every spot: Spot {
    if wrecked.has(spot) {
      not colony.nests.has(spot) and result.get(spot) == old colony.nests.get(spot)
    } else {
      colony.nests.get(spot) == old colony.nests.get(spot) and not result.has(spot)
    }
  }

  var driven_out = Map<Spot, Pair>()
  for spot in wrecked {
    pair = colony.nests.get(spot) else continue
    driven_out[spot] = pair
    colony.vacate(spot)
  }

  driven_out
}

// Returns the pairs that found their burrows too lonely, unsafe or noisy, and left them.
fn abandon_burrows(edit colony: Colony, grounds: Grounds, boats: Boats) -> Map<Spot, Pair> {
  claim nobody_settled(old colony, colony)
  claim every i, was in old colony.birds { is_unscathed(was, colony.birds[i]) }
  claim are_seeking(result.values(), colony)

  // All of them judge the island as it was before any of them left.
  claim every spot: Spot {
    if Habitat(grounds, old colony.nests, boats).rate(spot).holds() {
      colony.nests.get(spot) == old colony.nests.get(spot) and not result.has(spot)
    } else {
      result.get(spot) == old colony.nests.get(spot) and not colony.nests.has(spot)
    }
  }

  land = Habitat(grounds, colony.nests, boats)
  var unhappy = copy colony.nests
  unhappy.retain((spot, _) => not land.rate(spot).holds())
  for spot, _ in unhappy {
    invariant every home: Spot {
      colony.nests.get(home)
        == if unhappy.has(home) and not _rest.has(home) { none } else { old colony.nests.get(home) }
    }

    invariant every home, pair in unhappy {
      _rest.has(home)
        or (colony.is_single(pair.female, :female) and colony.is_single(pair.male, :male))
    }

    colony.vacate(spot)
  }

  unhappy
}

// Pairs up the single birds, oldest first, apart from `couples`, who stay together.
fn court(colony: Colony, couples: [Pair]) -> List<Pair> {
  claim are_seeking(result, colony)
  claim every pair in result {
    every couple in couples { not couple.has(pair.female) and not couple.has(pair.male) }
  }

  claim every pair in result {
    not are_close_kin(colony.birds[pair.female - 1], colony.birds[pair.male - 1])
  }

  // Of any two birds that could pair, at least one ends up with a mate.
  claim every female in colony.birds {
    every male in colony.birds {
      if could_pair(female, male) {
        (couples + result).any(pair => pair.has(female.band) or pair.has(male.band))
      }
    }
  }

  singles = colony.birds.filter(
    bird => bird.status == :loafing and not couples.any(pair => pair.has(bird.band))
  )
  females = singles.filter(bird => bird.sex == :female)
  var males = singles.filter(bird => bird.sex == :male), pairs = List<Pair>()
  prove every bird in singles { is_unattached(bird.band, bird.sex, colony, couples) }
  prove are_in_order(singles)
  prove are_in_order(females)
  for done, female in females {
    // No bird is paired twice.
    invariant are_in_order(males)
    invariant every male in males { is_unattached(male.band, :male, colony, couples) }
    invariant every pair in pairs {
      every i in done..females.size { females[i].band != pair.female }
    }

    invariant every pair in pairs {
      every male in males { male.band != pair.male }
    }

    invariant are_seeking(pairs, colony)
    invariant every pair in pairs {
      not are_close_kin(colony.birds[pair.female - 1], colony.birds[pair.male - 1])
    }

    // A female is passed over only if every male that's left is her kin.
    invariant every male in singles {
      male.sex == :female or males.has(male) or pairs.any(pair => pair.male == male.band)
    }

    invariant every i in 0..done {
      pairs.any(pair => pair.female == females[i].band)
        or every male in males { are_close_kin(females[i], male) }
    }

    position = males.find_where(male => not are_close_kin(female, male)) else continue
    pairs.push(Pair { female: female.band, male: males.remove(position).band })
  }

  pairs
}

spec fn could_pair(female: Bird, male: Bird) -> Bool {
  female.sex == :female
    and male.sex == :male
    and female.status == :loafing
    and male.status == :loafing
    and not are_close_kin(female, male)
}

spec fn is_unattached(band: Band, sex: Sex, colony: Colony, couples: [Pair]) -> Bool {
  colony.is_single(band, sex) and every couple in couples { not couple.has(band) }
}

spec fn are_in_order(birds: [Bird]) -> Bool {
  every later in 0..birds.size {
    every earlier in 0..later { birds[earlier].band < birds[later].band }
  }
}

fn are_close_kin(a: Bird, b: Bird) -> Bool {
  if a.parents is some(pair) and pair.has(b.band) { return true }
  pair = b.parents else return false
  pair.has(a.band)
    or (a.parents is some(other) and (other.has(pair.female) or other.has(pair.male)))
}

// Moves a pair into the best burrow that's left, and returns it. This is the only way to get one.
fn house(
  edit colony: Colony,
  pair: Pair,
  grounds: Grounds,
  boats: Boats,
  fostered: Set<Spot>,
) -> Spot? {
  spec land = Habitat(grounds, old colony.nests, boats)
  claim if result is some(spot) {
    land.choose_burrow(fostered) == spot and land.shows_puffins(spot)
  }

  claim every spot, _ in colony.nests { old colony.nests.has(spot) or result == spot }

  // Two single birds aren't left out while a burrow would suit them.
  claim if old colony.is_single(pair.female, :female) and old colony.is_single(pair.male, :male) {
    result == land.choose_burrow(fostered)
  }

  // They're the newest pair, and no other bird has moved.
  claim if result is some(spot) {
    colony.nests.keys() == old colony.nests.keys() + [spot] and colony.nests.get(spot) == pair
  } else {
    identical(colony, old colony)
  }

  claim every i, was in old colony.birds {
    if pair.has(was.band) { is_unscathed(was, colony.birds[i]) } else { colony.birds[i] == was }
  }

  claim every spot, owners in old colony.nests { colony.nests.get(spot) == owners }
  claim same_register(old colony, colony)

  spot = try Habitat(grounds, colony.nests, boats).choose_burrow(fostered)
  if colony.settle(spot, pair) { spot } else { none }
}

// Houses pairs in turn until the good burrows run out, and returns the burrows that they took.
fn house_all(
  edit colony: Colony,
  pairs: [Pair],
  grounds: Grounds,
  boats: Boats,
  fostered: Set<Spot>,
) -> List<Spot> {
  proved require are_seeking(pairs, colony)

  // Each takes the best burrow that's left, and the queue stops only when there's none.
  claim Habitat(grounds, colony.nests, boats).was_settled_in_turn(result, fostered)
  claim result.size <= pairs.size and every i, spot in result { colony.nests.get(spot) == pairs[i] }
  claim if result.size < pairs.size {
    Habitat(grounds, colony.nests, boats).choose_burrow(fostered) is none
  }

  // Nothing else changes.
  claim colony.nests.keys() == old colony.nests.keys() + result
  claim every i, was in old colony.birds {
    if colony.birds[i].status == :loafing { colony.birds[i] == was }
  }

  claim every spot, pair in old colony.nests { colony.nests.get(spot) == pair }
  claim same_register(old colony, colony)
  claim every i, was in old colony.birds { is_unscathed(was, colony.birds[i]) }
  claim every spot, _ in colony.nests {
    old colony.nests.has(spot) or (grounds.holds(spot, :burrow) and not fostered.has(spot))
  }

  claim every spot in result { not old colony.nests.has(spot) }

  var settled = List<Spot>()
  for turn, pair in pairs {
    invariant settled.size == turn and colony.nests.keys() == old colony.nests.keys() + settled
    invariant same_register(old colony, colony)
    invariant every i, was in old colony.birds { is_unscathed(was, colony.birds[i]) }
    invariant every spot, owners in old colony.nests { colony.nests.get(spot) == owners }
    invariant every i, spot in settled { colony.nests.get(spot) == pairs[i] }
    invariant every i in turn..pairs.size {
      colony.is_single(pairs[i].female, :female) and colony.is_single(pairs[i].male, :male)
    }

    invariant Habitat(grounds, colony.nests, boats).was_settled_in_turn(settled, fostered)

    spec before = Habitat(grounds, colony.nests, boats)
    spot = house(edit colony, pair, grounds, boats, fostered) else break
    proof habitat.takes_next_turn(
      before,
      Habitat(grounds, colony.nests, boats),
      settled,
      spot,
      fostered,
    )
    settled.push(spot)
  }

  settled
}

// The burrows that pairs left, those that pairs took, and how many pairs found none.
pub data Housing { abandoned: List<Spot>, settled: List<Spot>, homeless: Size }

// Unhappy pairs leave their burrows. Any pairs that a storm drove out have first pick, then those
// that left, and then new pairs.
pub fn find_homes(
  edit colony: Colony,
  grounds: Grounds,
  boats: Boats,
  fostered: Set<Spot>,
  driven_out: [Pair],
) -> Housing {
  proved require are_seeking(driven_out, colony)

  claim same_register(old colony, colony)
  claim every i, was in old colony.birds { is_unscathed(was, colony.birds[i]) }

  // A pair leaves just when its burrow no longer holds it, and the others stay where they are.
  claim every spot: Spot {
    result.abandoned.has(spot)
      == (old colony.nests.has(spot)
        and not Habitat(grounds, old colony.nests, boats).rate(spot).holds())
  }

  claim every spot, pair in old colony.nests {
    result.abandoned.has(spot) or colony.nests.get(spot) == pair
  }

  claim every spot, pair in colony.nests {
    if result.settled.has(spot) {
      grounds.holds(spot, :burrow) and not fostered.has(spot)
    } else {
      old colony.nests.get(spot) == pair
    }
  }

  // Each newcomer takes the best burrow that's left, and nobody waits while there's a good one.
  claim Habitat(grounds, colony.nests, boats).was_settled_in_turn(result.settled, fostered)
  claim if Habitat(grounds, colony.nests, boats).choose_burrow(fostered) is not none {
    result.homeless == 0 and are_all_paired(colony.birds)
  }

  // The pairs that were driven out stay together, and take the first burrows or none.
  claim every i, pair in driven_out {
    if i < result.settled.size {
      colony.nests.get(result.settled[i]) == pair
    } else {
      colony.is_single(pair.female, :female) and colony.is_single(pair.male, :male)
    }
  }

  leavers = abandon_burrows(edit colony, grounds, boats)
  couples = driven_out + leavers.values()
  seekers = couples + court(colony, couples)
  settled = house_all(edit colony, seekers, grounds, boats, fostered)
  prove every i in 0..settled.size {
    colony.birds[seekers[i].female - 1].status != :loafing
      and colony.birds[seekers[i].male - 1].status != :loafing
  }

  Housing { abandoned: leavers.keys(), homeless: seekers.size - settled.size, settled }
}

// No two birds that could make a pair are left standing about.
pub spec fn are_all_paired(birds: [Bird]) -> Bool {
  every female in birds {
    every male in birds { not could_pair(female, male) }
  }
}
