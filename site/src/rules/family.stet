// Who is related to whom, read from the register.
import ./colony { Band, Bird, Colony }

// Each parent's chicks, oldest first.
pub fn chicks_by_parent(colony: Colony) -> Map<Band, List<Band>> {
  var chicks = Map<Band, List<Band>>()
  for bird in colony.birds {
    pair = bird.parents else continue
    for parent in [pair.female, pair.male] { chicks.get_or_insert(parent, []).push(bird.band) }
  }

  chicks
}

pub fn mate_of(colony: Colony, bird: Bird) -> Band? {
  :nesting(spot) = bird.status else return none
  pair = try colony.nests.get(spot)
  if bird.sex == :female { pair.male } else { pair.female }
}

pub data Descendant { band: Band, parent: Band }

// Lists each descendant once, oldest first. One who descends through both parents is put under the
// mother.
pub fn descendants(colony: Colony, ancestor: Band) -> List<Descendant> {
  var line = Set.of([ancestor]), found = List<Descendant>()
  for bird in colony.birds {
    pair = bird.parents else continue
    parent = [pair.female, pair.male].first_where(band => line.has(band)) else continue
    _ = line.add(bird.band)
    found.push(Descendant { band: bird.band, parent })
  }

  found
}

pub fn whereabouts(bird: Bird) -> Str {
  match bird.status {
    :at_sea => "At sea"
    :loafing => "Ashore"
    :nesting(_) => "Nesting"
    :gone(_) => if bird.returned is none { "Never returned" } else { "Lost" }
  }
}
