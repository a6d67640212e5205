// What's left to luck in a year: who survives the winter, who comes home, and what becomes of each
// egg. All chances are in percent.
import random { Rng }
import ./colony { Band, Bird, Chick, Colony, Pair, Sex, is_roll, is_unscathed, nobody_settled }
import ./habitat { Habitat, Rating }
import ./island { Spot }

// A bird that hasn't come home this long after it was due has settled elsewhere, or died.
pub const years_of_grace = 2

const old_age = 25

pub table Outlook | title: Str            | advice: Str {
  fair            | "A fair summer"       | "Calm seas and enough fish."
  rich            | "Sand eels aplenty"   | "No chick will go hungry."
  lean            | "A warm sea"          | "Fish are scarce, and some island chicks will starve."
  gulls           | "A gull year"         | "Gulls will take twice as many chicks from unsafe burrows."
  press           | "The newspapers call" | "Twice as many people want to visit."
  fog             | "Weeks of fog"        | "Half of the boats won't sail."
}

pub type Fate = fledged | taken | deserted | starved

// The one egg in a burrow, or else a relocated chick, which has no parents here.
pub data Brood { parents: Pair?, fate: Fate }

fn happens(edit rng: Rng, percent: Int) -> Bool { rng.below(100) < percent }

// Returns the birds that had come ashore, but weren't seen again this spring.
pub fn pass_winter(edit colony: Colony, edit rng: Rng) -> List<Band> {
  claim nobody_settled(old colony, colony)
  claim is_roll(result, colony)
  claim every i, was in old colony.birds {
    if result.has(was.band) {
      was.is_ashore() and colony.birds[i] == Bird { ..was, status: :gone(colony.year) }
    } else {
      is_unscathed(was, colony.birds[i])
    }
  }

  claim every spot, pair in old colony.nests {
    colony.nests.get(spot) == pair or result.has(pair.female) or result.has(pair.male)
  }

  claim every _, pair in colony.nests { not result.has(pair.female) and not result.has(pair.male) }

  lost = colony.birds.filter(
    bird => bird.is_ashore() and happens(edit rng, winter_risk(bird, colony.year))
  )
  prove every bird in lost { colony.bird(bird.band) == bird and bird.is_ashore() }
  for done, bird in lost {
    invariant every i, was in old colony.birds {
      if lost[..done].has(was) {
        colony.birds[i] == Bird { ..was, status: :gone(colony.year) }
      } else {
        is_unscathed(was, colony.birds[i])
      }
    }

    invariant every spot, pair in old colony.nests {
      colony.nests.get(spot) == pair or lost[..done].any(other => pair.has(other.band))
    }

    colony.lose(bird.band)
  }

  lost.map(bird => bird.band)
}

fn winter_risk(bird: Bird, year: Int) -> Int {
  if year - bird.fledged >= old_age { 30 } else if bird.status == :loafing { 20 } else { 4 }
}

// The chance that a bird comes home in the year that it's due. None lands on an empty island.
pub fn homing_chance(decoys: Int, pairs: Int) -> Int {
  if decoys + pairs == 0 { 0 } else { min(30 + 3 * (decoys + pairs), 66) }
}

// Returns the birds that came home. One that's late is half as likely to.
pub fn call_home(edit colony: Colony, decoys: Int, edit rng: Rng) -> List<Band> {
  claim nobody_settled(old colony, colony) and identical(colony.nests, old colony.nests)
  claim is_roll(result, colony)
  claim every i, was in old colony.birds {
    if result.has(was.band) {
      was.status == :at_sea
        and colony.birds[i] == Bird { ..was, returned: colony.year, status: :loafing }
    } else {
      colony.birds[i] == was
    }
  }

  // No bird lands on an empty island.
  claim if decoys == 0 and old colony.nests.is_empty() { result.is_empty() }

  chance = homing_chance(decoys, colony.nests.size)
  var home = List<Band>()
  for bird in colony.birds.filter(bird => bird.status == :at_sea and bird.due() <= colony.year) {
    is_drawn = happens(edit rng, if bird.due() == colony.year { chance } else { chance / 2 })
    if is_drawn and colony.come_home(bird.band) { home.push(bird.band) }
  }

  home
}

// Returns the birds whose last chance to come home has passed.
pub fn give_up_hope(edit colony: Colony) -> List<Band> {
  claim nobody_settled(old colony, colony) and identical(colony.nests, old colony.nests)
  claim is_roll(result, colony)
  claim every i, was in old colony.birds {
    if was.status == :at_sea and was.fledged + 7 <= colony.year {
      result.has(was.band) and colony.birds[i] == Bird { ..was, status: :gone(colony.year) }
    } else {
      not result.has(was.band) and colony.birds[i] == was
    }
  }

  overdue = colony.birds.filter(
    bird => bird.status == :at_sea and bird.due() + years_of_grace <= colony.year
  )
  prove every bird in overdue { colony.bird(bird.band) == bird and bird.status == :at_sea }
  for done, bird in overdue {
    invariant every i, was in old colony.birds {
      colony.birds[i]
        == if overdue[..done].has(was) { Bird { ..was, status: :gone(colony.year) } } else { was }
    }

    colony.lose(bird.band)
  }

  overdue.map(bird => bird.band)
}

// A pair that a storm drove out lays no egg that summer, even if it has settled again.
pub fn laying_pairs(nests: Map<Spot, Pair>, driven_out: [Pair]) -> Map<Spot, Pair> {
  claim every spot, pair in result { nests.get(spot) == pair and not driven_out.has(pair) }
  claim every spot, pair in nests { driven_out.has(pair) or result.get(spot) == pair }

  var laying = copy nests
  laying.retain((_, pair) => not driven_out.has(pair))
  laying
}

// Each pair lays one egg, and each relocated chick takes its chances beside them.
pub fn raise_broods(
  nests: Map<Spot, Pair>,
  fostered: Set<Spot>,
  land: Habitat,
  outlook: Outlook,
  edit rng: Rng,
) -> Map<Spot, Brood> {
  claim every spot, brood in result {
    if brood.parents is some(pair) { nests.get(spot) == pair } else { fostered.has(spot) }
  }

  claim every spot, pair in nests { result.get(spot) is some(brood) and brood.parents == pair }
  claim every spot in fostered { result.has(spot) }

  // Each fate is drawn with the risks of its own burrow, in this year's outlook.
  claim every spot, brood in result {
    any draw_fate(odds, _) returned fate {
      odds == risks(land.rate(spot), outlook, is_hand_fed: brood.parents is none)
        and fate == brood.fate
    }
  }

  claim every spot, brood in result { is_possible(brood, land.rate(spot), outlook) }

  var broods = Map<Spot, Brood>()
  for spot in fostered {
    invariant every home, brood in broods { is_possible(brood, land.rate(home), outlook) }

    broods[spot] = Brood {
      parents: none,
      fate: draw_fate(risks(land.rate(spot), outlook, is_hand_fed: true), edit rng),
    }
  }

  for spot, pair in nests {
    invariant every home, brood in broods { is_possible(brood, land.rate(home), outlook) }

    broods[spot] = Brood {
      parents: pair,
      fate: draw_fate(risks(land.rate(spot), outlook), edit rng),
    }
  }

  broods
}

// No chick is lost to a danger that the page said wasn't there.
pub spec fn is_possible(brood: Brood, rating: Rating, outlook: Outlook) -> Bool {
  match brood.fate {
    :fledged => true
    :taken => rating.safety < 10
    :deserted => rating.disturbance > 0
    :starved => brood.parents is not none and outlook != :rich
  }
}

pub data Risks { gulls: Int, fright: Int, hunger: Int }

pub fn risks(rating: Rating, outlook: Outlook, is_hand_fed: Bool = false) -> Risks {
  Risks {
    gulls: (10 - rating.safety) * (if outlook == :gulls { 8 } else { 4 }),
    fright: rating.disturbance * 7,
    hunger: if is_hand_fed or outlook == :rich { 0 } else if outlook == :lean { 40 } else { 8 },
  }
}

// The chance of escaping all three risks, rounded down.
pub fn Risks.chance_to_fledge(self) -> Int {
  (100 - @gulls) * (100 - @fright) * (100 - @hunger) / 10_000
}

fn draw_fate(risks: Risks, edit rng: Rng) -> Fate {
  claim match result {
    :fledged => true
    :taken => risks.gulls > 0
    :deserted => risks.fright > 0
    :starved => risks.hunger > 0
  }

  if happens(edit rng, risks.fright) { return :deserted }
  if happens(edit rng, risks.gulls) { return :taken }
  if happens(edit rng, risks.hunger) { return :starved }
  :fledged
}

// The sexes take turns, from a random start, so that a small colony isn't doomed by bad luck.
pub fn fledglings(broods: Map<Spot, Brood>, edit rng: Rng) -> Map<Spot, Chick> {
  claim every spot, chick in result {
    broods.get(spot) == Brood { parents: chick.parents, fate: :fledged }
  }

  claim result.size == broods.count((_, brood) => brood.fate == :fledged)

  var chicks = Map<Spot, Chick>(), is_female = happens(edit rng, 50)
  for spot, brood in broods {
    invariant every done, _ in chicks { not _rest.has(done) }
    invariant chicks.size + _rest.entry_list().count(entry => entry.value.fate == :fledged)
      == broods.count((_, other) => other.fate == :fledged)

    if brood.fate != :fledged { continue }
    chicks[spot] = Chick {
      sex: if is_female { Sex.female } else { Sex.male },
      parents: brood.parents,
    }

    is_female = not is_female
  }

  chicks
}
