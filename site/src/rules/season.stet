// What the birds do in a year: who survives the winter, who comes home, who pairs up, and what
// becomes of each egg. All chances are in percent.
import random { Rng }
import ./colony { Band, Bird, Chick, Colony, Pair, Sex, keeps_bands, keeps_histories }
import ./grounds { Grounds }
import ./habitat { Boats, Habitat, Rating }
import ./island { Spot }

// A bird that hasn't come home this long after it was due has settled elsewhere, or died.
pub const years_of_grace = 2

const old_age = 25

pub table Outlook | title: Str            | advice: Str {
  fair            | "A fair summer"       | "Calm seas and enough fish."
  rich            | "Sand eels aplenty"   | "No chick will go hungry."
  lean            | "A warm sea"          | "Fish are scarce, and some island chicks will starve."
  gulls           | "A gull year"         | "Gulls will take twice as many chicks from unsafe burrows."
  press           | "The newspapers call" | "Twice as many people want to visit."
  fog             | "Weeks of fog"        | "Half of the boats won't sail."
}

pub type Fate = fledged | taken | deserted | starved

// The one egg in a burrow, or else a relocated chick, which has no parents here.
pub data Brood { parents: Pair?, fate: Fate }

fn happens(edit rng: Rng, percent: Int) -> Bool { rng.below(100) < percent }

// It's still the same year, no band has been issued or moved, and no history rewritten.
spec fn same_register(before: Colony, after: Colony) -> Bool {
  after.year == before.year
    and after.birds.size == before.birds.size
    and keeps_bands(before.birds, after.birds)
    and keeps_histories(before.birds, after.birds)
}

spec fn nobody_settled(before: Colony, after: Colony) -> Bool {
  same_register(before, after)
    and every spot, pair in after.nests { before.nests.get(spot) == pair }
}

// Nothing has happened to this bird, unless it has moved into a burrow or out of one.
pub spec fn is_unscathed(before: Bird, after: Bird) -> Bool {
  after.returned == before.returned
    and if before.is_ashore() { after.is_ashore() } else { after.status == before.status }
}

// These are bands from the register, in order, and so none is there twice.
pub spec fn is_roll(bands: [Band], colony: Colony) -> Bool {
  (every band in bands { band <= colony.birds.size })
    and every i in 1..bands.size { bands[i - 1] < bands[i] }
}

// Returns the birds that had come ashore, but weren't seen again this spring.
pub fn pass_winter(edit colony: Colony, edit rng: Rng) -> List<Band> {
  claim nobody_settled(old colony, colony)
  claim is_roll(result, colony)
  claim every i, was in old colony.birds {
    if result.has(was.band) {
      was.is_ashore() and colony.birds[i] == Bird { ..was, status: :gone(colony.year) }
    } else {
      is_unscathed(was, colony.birds[i])
    }
  }

  claim every spot, pair in old colony.nests {
    colony.nests.get(spot) == pair or result.has(pair.female) or result.has(pair.male)
  }

  lost = colony.birds.filter(
    bird => bird.is_ashore() and happens(edit rng, winter_risk(bird, colony.year))
  )
  prove every bird in lost { colony.bird(bird.band) == bird and bird.is_ashore() }
  for done, bird in lost {
    invariant every i, was in old colony.birds {
      if lost[..done].has(was) {
        colony.birds[i] == Bird { ..was, status: :gone(colony.year) }
      } else {
        is_unscathed(was, colony.birds[i])
      }
    }

    invariant every spot, pair in old colony.nests {
      colony.nests.get(spot) == pair or lost[..done].any(other => pair.has(other.band))
    }

    colony.lose(bird.band)
  }

  lost.map(bird => bird.band)
}

fn winter_risk(bird: Bird, year: Int) -> Int {
  if year - bird.fledged >= old_age { 30 } else if bird.status == :loafing { 20 } else { 4 }
}

// The chance that a bird comes home in the year that it's due. None lands on an empty island.
pub fn homing_chance(decoys: Int, pairs: Int) -> Int {
  if decoys + pairs == 0 { 0 } else { min(30 + 3 * (decoys + pairs), 66) }
}

// Returns the birds that came home. One that's late is half as likely to.
pub fn call_home(edit colony: Colony, decoys: Int, edit rng: Rng) -> List<Band> {
  claim nobody_settled(old colony, colony) and identical(colony.nests, old colony.nests)
  claim is_roll(result, colony)
  claim every i, was in old colony.birds {
    if result.has(was.band) {
      was.status == :at_sea
        and colony.birds[i] == Bird { ..was, returned: colony.year, status: :loafing }
    } else {
      colony.birds[i] == was
    }
  }

  // No bird lands on an empty island.
  claim if decoys == 0 and old colony.nests.is_empty() { result.is_empty() }

  chance = homing_chance(decoys, colony.nests.size)
  var home = List<Band>()
  for bird in colony.birds.filter(bird => bird.status == :at_sea and bird.due() <= colony.year) {
    is_drawn = happens(edit rng, if bird.due() == colony.year { chance } else { chance / 2 })
    if is_drawn and colony.come_home(bird.band) { home.push(bird.band) }
  }

  home
}

// Returns the birds whose last chance to come home has passed.
pub fn give_up_hope(edit colony: Colony) -> List<Band> {
  claim nobody_settled(old colony, colony) and identical(colony.nests, old colony.nests)
  claim is_roll(result, colony)
  claim every i, was in old colony.birds {
    if was.status == :at_sea and was.fledged + 7 <= colony.year {
      result.has(was.band) and colony.birds[i] == Bird { ..was, status: :gone(colony.year) }
    } else {
      not result.has(was.band) and colony.birds[i] == was
    }
  }

  overdue = colony.birds.filter(
    bird => bird.status == :at_sea and bird.due() + years_of_grace <= colony.year
  )
  prove every bird in overdue { colony.bird(bird.band) == bird and bird.status == :at_sea }
  for done, bird in overdue {
    invariant every i, was in old colony.birds {
      colony.birds[i]
        == if overdue[..done].has(was) { Bird { ..was, status: :gone(colony.year) } } else { was }
    }

    colony.lose(bird.band)
  }

  overdue.map(bird => bird.band)
}

// Each is a female and a male with no burrow, and no bird is in two of them.
spec fn are_seeking(pairs: [Pair], colony: Colony) -> Bool {
  every i, pair in pairs {
    colony.is_single(pair.female, :female)
      and colony.is_single(pair.male, :male)
      and every earlier in 0..i {
        pairs[earlier].female != pair.female and pairs[earlier].male != pair.male
      }
  }
}

// Returns the pairs that found their burrows too lonely, unsafe or noisy, and left them.
fn abandon_burrows(edit colony: Colony, grounds: Grounds, boats: Boats) -> Map<Spot, Pair> {
  claim nobody_settled(old colony, colony)
  claim every i, was in old colony.birds { is_unscathed(was, colony.birds[i]) }
  claim are_seeking(result.values(), colony)
  claim every spot: Spot {
    if Habitat(grounds, old colony.nests, boats).rate(spot).holds() {
      colony.nests.get(spot) == old colony.nests.get(spot) and not result.has(spot)
    } else {
      result.get(spot) == old colony.nests.get(spot) and not colony.nests.has(spot)
    }
  }

  land = Habitat(grounds, colony.nests, boats)
  var unhappy = copy colony.nests
  unhappy.retain((spot, _) => not land.rate(spot).holds())
  for spot, _ in unhappy {
    invariant every home: Spot {
      colony.nests.get(home)
        == if unhappy.has(home) and not _rest.has(home) { none } else { old colony.nests.get(home) }
    }

    invariant every home, pair in unhappy {
      _rest.has(home)
        or (colony.is_single(pair.female, :female) and colony.is_single(pair.male, :male))
    }

    colony.vacate(spot)
  }

  unhappy
}

// Pairs up the single birds, oldest first, apart from `couples`, who stay together.
fn court(colony: Colony, couples: [Pair]) -> List<Pair> {
  claim are_seeking(result, colony)
  claim every pair in result {
    every couple in couples { not couple.has(pair.female) and not couple.has(pair.male) }
  }

  claim every pair in result {
    not are_close_kin(colony.birds[pair.female - 1], colony.birds[pair.male - 1])
  }

  claim every female in colony.birds {
    every male in colony.birds {
      if could_pair(female, male) {
        (couples + result).any(pair => pair.has(female.band) or pair.has(male.band))
      }
    }
  }

  singles = colony.birds.filter(
    bird => bird.status == :loafing and not couples.any(pair => pair.has(bird.band))
  )
  females = singles.filter(bird => bird.sex == :female)
  var males = singles.filter(bird => bird.sex == :male), pairs = List<Pair>()
  prove every bird in singles { is_unattached(bird.band, bird.sex, colony, couples) }
  prove are_in_order(singles)
  prove are_in_order(females)
  for done, female in females {
    invariant are_in_order(males)
    invariant every male in males { is_unattached(male.band, :male, colony, couples) }

    invariant every pair in pairs {
      every i in done..females.size { females[i].band != pair.female }
    }

    invariant every pair in pairs {
      every male in males { male.band != pair.male }
    }

    invariant are_seeking(pairs, colony)
    invariant every pair in pairs {
      not are_close_kin(colony.birds[pair.female - 1], colony.birds[pair.male - 1])
    }

    invariant every male in singles {
      male.sex == :female or males.has(male) or pairs.any(pair => pair.male == male.band)
    }

    invariant every i in 0..done {
      pairs.any(pair => pair.female == females[i].band)
        or every male in males { are_close_kin(females[i], male) }
    }

    position = males.find_where(male => not are_close_kin(female, male)) else continue
    pairs.push(Pair { female: female.band, male: males.remove(position).band })
  }

  pairs
}

spec fn could_pair(female: Bird, male: Bird) -> Bool {
  female.sex == :female
    and male.sex == :male
    and female.status == :loafing
    and male.status == :loafing
    and not are_close_kin(female, male)
}

spec fn is_unattached(band: Band, sex: Sex, colony: Colony, couples: [Pair]) -> Bool {
  colony.is_single(band, sex) and every couple in couples { not couple.has(band) }
}

spec fn are_in_order(birds: [Bird]) -> Bool {
  every later in 0..birds.size {
    every earlier in 0..later { birds[earlier].band < birds[later].band }
  }
}

fn are_close_kin(a: Bird, b: Bird) -> Bool {
  if a.parents is some(pair) and pair.has(b.band) { return true }
  pair = b.parents else return false
  pair.has(a.band)
    or (a.parents is some(other) and (other.has(pair.female) or other.has(pair.male)))
}

// Moves a pair into the best burrow that's left, and returns it. This is the only way to get one.
fn house(
  edit colony: Colony,
  pair: Pair,
  grounds: Grounds,
  boats: Boats,
  fostered: Set<Spot>,
) -> Spot? {
  spec land = Habitat(grounds, old colony.nests, boats)
  claim if result is some(spot) {
    land.choose_burrow(fostered) == spot and land.shows_puffins(spot)
  }

  claim every spot, _ in colony.nests { old colony.nests.has(spot) or result == spot }

  // Two single birds aren't left out while a burrow would suit them.
  claim if old colony.is_single(pair.female, :female) and old colony.is_single(pair.male, :male) {
    result == land.choose_burrow(fostered)
  }

  // They're the newest pair, and no other bird has moved.
  claim if result is some(spot) {
    colony.nests.keys() == old colony.nests.keys() + [spot] and colony.nests.get(spot) == pair
  } else {
    identical(colony, old colony)
  }

  claim every i, was in old colony.birds {
    if pair.has(was.band) { is_unscathed(was, colony.birds[i]) } else { colony.birds[i] == was }
  }

  claim every spot, owners in old colony.nests { colony.nests.get(spot) == owners }
  claim same_register(old colony, colony)

  spot = try Habitat(grounds, colony.nests, boats).choose_burrow(fostered)
  if colony.settle(spot, pair) { spot } else { none }
}

// Houses pairs in turn until the good burrows run out, and returns the burrows that they took.
fn house_all(
  edit colony: Colony,
  pairs: [Pair],
  grounds: Grounds,
  boats: Boats,
  fostered: Set<Spot>,
) -> List<Spot> {
  proved require are_seeking(pairs, colony)

  claim Habitat(grounds, colony.nests, boats).was_settled_in_turn(result, fostered)
  claim result.size <= pairs.size and every i, spot in result { colony.nests.get(spot) == pairs[i] }
  claim if result.size < pairs.size {
    Habitat(grounds, colony.nests, boats).choose_burrow(fostered) is none
  }

  claim colony.nests.keys() == old colony.nests.keys() + result
  claim every i, was in old colony.birds {
    if colony.birds[i].status == :loafing { colony.birds[i] == was }
  }

  claim every spot, pair in old colony.nests { colony.nests.get(spot) == pair }
  claim same_register(old colony, colony)
  claim every i, was in old colony.birds { is_unscathed(was, colony.birds[i]) }
  claim every spot, _ in colony.nests {
    old colony.nests.has(spot) or (grounds.holds(spot, :burrow) and not fostered.has(spot))
  }

  claim every spot in result { not old colony.nests.has(spot) }

  var settled = List<Spot>()
  for turn, pair in pairs {
    invariant settled.size == turn and colony.nests.keys() == old colony.nests.keys() + settled
    invariant same_register(old colony, colony)
    invariant every i, was in old colony.birds { is_unscathed(was, colony.birds[i]) }
    invariant every spot, owners in old colony.nests { colony.nests.get(spot) == owners }
    invariant every i, spot in settled { colony.nests.get(spot) == pairs[i] }
    invariant every i in turn..pairs.size {
      colony.is_single(pairs[i].female, :female) and colony.is_single(pairs[i].male, :male)
    }

    invariant Habitat(grounds, colony.nests, boats).was_settled_in_turn(settled, fostered)

    spec before = Habitat(grounds, colony.nests, boats)
    spot = house(edit colony, pair, grounds, boats, fostered) else break
    proof habitat.takes_next_turn(
      before,
      Habitat(grounds, colony.nests, boats),
      settled,
      spot,
      fostered,
    )
    settled.push(spot)
  }

  settled
}

pub data Moves { abandoned: List<Spot>, settled: List<Spot>, homeless: Size }

// Unhappy pairs leave their burrows, and have first pick of the rest. Then new pairs take their
// turns.
pub fn find_homes(
  edit colony: Colony,
  grounds: Grounds,
  boats: Boats,
  fostered: Set<Spot>,
) -> Moves {
  claim same_register(old colony, colony)
  claim every i, was in old colony.birds { is_unscathed(was, colony.birds[i]) }
  claim every spot: Spot {
    result.abandoned.has(spot)
      == (old colony.nests.has(spot)
        and not Habitat(grounds, old colony.nests, boats).rate(spot).holds())
  }

  claim every spot, pair in old colony.nests {
    result.abandoned.has(spot) or colony.nests.get(spot) == pair
  }

  claim every spot, pair in colony.nests {
    if result.settled.has(spot) {
      grounds.holds(spot, :burrow) and not fostered.has(spot)
    } else {
      old colony.nests.get(spot) == pair
    }
  }

  claim Habitat(grounds, colony.nests, boats).was_settled_in_turn(result.settled, fostered)
  claim if Habitat(grounds, colony.nests, boats).choose_burrow(fostered) is not none {
    result.homeless == 0 and are_all_paired(colony.birds)
  }

  leavers = abandon_burrows(edit colony, grounds, boats)
  seekers = leavers.values() + court(colony, leavers.values())
  settled = house_all(edit colony, seekers, grounds, boats, fostered)
  prove every i in 0..settled.size {
    colony.birds[seekers[i].female - 1].status != :loafing
      and colony.birds[seekers[i].male - 1].status != :loafing
  }

  Moves { abandoned: leavers.keys(), homeless: seekers.size - settled.size, settled }
}

// No two birds that could make a pair are left standing about.
pub spec fn are_all_paired(birds: [Bird]) -> Bool {
  every female in birds {
    every male in birds { not could_pair(female, male) }
  }
}

// Each pair lays one egg, and each relocated chick takes its chances beside them.
pub fn raise_broods(
  nests: Map<Spot, Pair>,
  fostered: Set<Spot>,
  land: Habitat,
  outlook: Outlook,
  edit rng: Rng,
) -> Map<Spot, Brood> {
  claim every spot, brood in result {
    if brood.parents is some(pair) { nests.get(spot) == pair } else { fostered.has(spot) }
  }

  claim every spot, pair in nests { result.get(spot) is some(brood) and brood.parents == pair }
  claim every spot in fostered { result.has(spot) }

  // Each fate is drawn with the risks of its own burrow, in this year's outlook.
  claim every spot, brood in result {
    any draw_fate(odds, _) returned fate {
      odds == risks(land.rate(spot), outlook, is_hand_fed: brood.parents is none)
        and fate == brood.fate
    }
  }

  claim every spot, brood in result { is_possible(brood, land.rate(spot), outlook) }

  var broods = Map<Spot, Brood>()
  for spot in fostered {
    invariant every home, brood in broods { is_possible(brood, land.rate(home), outlook) }

    broods[spot] = Brood {
      parents: none,
      fate: draw_fate(risks(land.rate(spot), outlook, is_hand_fed: true), edit rng),
    }
  }

  for spot, pair in nests {
    invariant every home, brood in broods { is_possible(brood, land.rate(home), outlook) }

    broods[spot] = Brood {
      parents: pair,
      fate: draw_fate(risks(land.rate(spot), outlook), edit rng),
    }
  }

  broods
}

// No chick is lost to a danger that the page said wasn't there.
pub spec fn is_possible(brood: Brood, rating: Rating, outlook: Outlook) -> Bool {
  match brood.fate {
    :fledged => true
    :taken => rating.safety < 10
    :deserted => rating.disturbance > 0
    :starved => brood.parents is not none and outlook != :rich
  }
}

pub data Risks { gulls: Int, fright: Int, hunger: Int }

pub fn risks(rating: Rating, outlook: Outlook, is_hand_fed: Bool = false) -> Risks {
  Risks {
    gulls: (10 - rating.safety) * (if outlook == :gulls { 8 } else { 4 }),
    fright: rating.disturbance * 7,
    hunger: if is_hand_fed or outlook == :rich { 0 } else if outlook == :lean { 40 } else { 8 },
  }
}

// The chance of escaping all three risks, rounded down.
pub fn Risks.chance_to_fledge(self) -> Int {
  (100 - @gulls) * (100 - @fright) * (100 - @hunger) / 10_000
}

fn draw_fate(risks: Risks, edit rng: Rng) -> Fate {
  claim match result {
    :fledged => true
    :taken => risks.gulls > 0
    :deserted => risks.fright > 0
    :starved => risks.hunger > 0
  }

  if happens(edit rng, risks.fright) { return :deserted }
  if happens(edit rng, risks.gulls) { return :taken }
  if happens(edit rng, risks.hunger) { return :starved }
  :fledged
}

// The sexes take turns, from a random start, so that a small colony isn't doomed by bad luck.
pub fn fledglings(broods: Map<Spot, Brood>, edit rng: Rng) -> Map<Spot, Chick> {
  claim every spot, chick in result {
    broods.get(spot) == Brood { parents: chick.parents, fate: :fledged }
  }

  claim result.size == broods.count((_, brood) => brood.fate == :fledged)

  var chicks = Map<Spot, Chick>(), is_female = happens(edit rng, 50)
  for spot, brood in broods {
    invariant every done, _ in chicks { not _rest.has(done) }
    invariant chicks.size + _rest.entry_list().count(entry => entry.value.fate == :fledged)
      == broods.count((_, other) => other.fate == :fledged)

    if brood.fate != :fledged { continue }
    chicks[spot] = Chick {
      sex: if is_female { Sex.female } else { Sex.male },
      parents: brood.parents,
    }

    is_female = not is_female
  }

  chicks
}
