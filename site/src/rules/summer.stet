// The record of one summer, and what a run of them adds up to.
import ./colony { Band, Bird, Pair, Year }
import ./funding { Dollars }
import ./island { Spot }
import ./season { Brood, Outlook }
import ./wreckage { Wreckage }

pub const pairs_needed = 25
pub const natives_needed = 15
pub const summers_needed = 3

// A native is a nesting bird that hatched on the island.
pub data Census { pairs: Size, natives: Size, decoys: Size }

pub data Summer {
  year: Year,
  outlook: Outlook,
  lost: List<Band>,
  returned: List<Band>,
  given_up: List<Band>,
  abandoned: List<Spot>,
  settled: List<Spot>,
  // Pairs that found no burrow to their liking.
  homeless: Size,
  broods: Map<Spot, Brood>,
  census: Census,
  visitors: Size,
  donations: Dollars,
  grant: Dollars,
  milestones: List<Milestone> = [],
  storm: Wreckage? = none,
}

pub table Milestone | title: Str                                | award: Int {
  first_return      | "The first puffin comes home"             | 300
  first_chick       | "The first island chick fledges"          | 300
  ten_pairs         | "Ten pairs are nesting"                   | 400
  first_native      | "An island chick has a burrow of its own" | 400
}

pub fn Summer.reaches(self, milestone: Milestone) -> Bool {
  match milestone {
    :first_return => not @returned.is_empty()
    :first_chick => @broods.any((_, brood) => brood.parents is not none and brood.fate == :fledged)
    :ten_pairs => @census.pairs >= 10
    :first_native => @census.natives > 0
  }
}

// The report names a bird if, and only if, it came home or went this year. One that's still at sea
// two years after it was due is given up, and no other is.
pub spec fn Summer.is_true_of(self, before: Bird, after: Bird) -> Bool {
  (is_home, is_lost, is_given_up) =
    (@returned.has(before.band), @lost.has(before.band), @given_up.has(before.band))
  after.returned == (if is_home { some(@year) } else { before.returned })
    and (if is_lost or is_given_up {
      after.status == :gone(@year)
    } else if is_home or before.is_ashore() {
      after.is_ashore()
    } else {
      after.status == before.status
    })
    and (if is_home { before.status == :at_sea })
    and (if is_lost { before.is_ashore() })
    and is_given_up == (before.status == :at_sea and not is_home and before.fledged + 7 <= @year)
}

pub spec fn Summer.wrecked(self, spot: Spot) -> Bool {
  @storm is some(damage) and damage.wrecked.has(spot)
}

pub spec fn Summer.wintered(self, pair: Pair) -> Bool {
  not @lost.has(pair.female) and not @lost.has(pair.male)
}

pub fn Summer.driven_out(self) -> List<Pair> { @storm?.driven_out.values() else [] }
pub fn Summer.eggs(self) -> Int { @broods.count((_, brood) => brood.parents is not none) }
pub fn Summer.awards(self) -> Int { @milestones.sum(milestone => milestone.award) }
pub fn Summer.income(self) -> Int { @grant + @donations + @awards() }

pub fn Census.is_thriving(self) -> Bool { @pairs >= pairs_needed and @natives >= natives_needed }
pub fn Census.stands_alone(self) -> Bool { @is_thriving() and @decoys == 0 }

// How many of the latest summers, in a row, the colony has thrived without decoys.
pub fn streak(summers: [Summer]) -> Int {
  last_miss = summers.find_last_where(summer => not summer.census.stands_alone()) else -1
  summers.size - 1 - last_miss
}

// The position of the summer in which the game was won.
pub fn winning_summer(summers: [Summer]) -> Int? {
  claim if result is some(last) { ends_three_good_summers(summers, last) }
  claim every last in 0..summers.size {
    if ends_three_good_summers(summers, last) { result is some(first) and first <= last }
  }

  for end in summers_needed..=summers.size {
    if summers[end - summers_needed..end].all(summer => summer.census.stands_alone()) {
      return end - 1
    }
  }

  none
}

spec fn ends_three_good_summers(summers: [Summer], last: Int) -> Bool {
  2 <= last < summers.size and every i in last - 2..=last {
    census = summers[i].census
    census.decoys == 0 and census.pairs >= 25 and census.natives >= 15
  }
}
