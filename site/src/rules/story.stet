// A summer, told in the words of the warden's logbook.
import ./colony { Band }
import ./grounds { Kind }
import ./island { Spot }
import ./names { name_of }
import ./season { Fate }
import ./summer { Summer }
import ./wreckage { Wreckage }

pub fn tell(summer: Summer) -> List<Text> {
  [
    summer.storm.map(ruins) else "",
    summer.storm.map(evictions) else "",
    arrivals(summer),
    nesting(summer),
    chicks(summer),
    losses(summer),
  ].filter(line => not line.is_empty())
}

fn ruins(damage: Wreckage) -> Text {
  lost = damage.chicks_lost.size
  sentences([
    (1, "A storm from the {damage.wind.name} wrecked {inventory(damage.wrecked)}."),
    (lost, "{lost.with_noun("relocated chick was", "relocated chicks were")} lost."),
  ])
}

// As in "2 burrows (E5, H6) and 1 decoy (F6)".
pub fn inventory(things: Map<Spot, Kind>) -> Text {
  var parts = List<Text>()
  for kind in [Kind.burrow, Kind.decoy, Kind.scarecrow] {
    squares = things.keys().filter(spot => things[spot] == kind).map(spot => spot.name())
    if squares.is_empty() { continue }
    parts.push("{squares.size.with_noun(kind.name, "{kind.name}s")} ({squares.join(", ")})")
  }

  last = parts.pop() else return "nothing"
  if parts.is_empty() { last } else { "{parts.join(", ")} and {last}" }
}

fn evictions(damage: Wreckage) -> Text {
  named =
    damage.driven_out.map((spot, pair) => "{roll_call([pair.female, pair.male])} ({spot.name()})")
  sentences([(named.size, "It drove out {pairs(named.size)}: {named.join(", ")}.")])
}

pub fn arrivals(summer: Summer) -> Text {
  if not summer.returned.is_empty() { return "{roll_call(summer.returned)} came home." }
  if summer.census.pairs == 0 { "No puffin came in from the sea." } else { "" }
}

pub fn nesting(summer: Summer) -> Text {
  sentences([
    (summer.census.pairs, "{pairs(summer.census.pairs)} nested{newcomers(summer)}."),
    (
      min(summer.driven_out().size, summer.census.pairs),
      "They laid {summer.eggs().with_noun("egg", "eggs")}, since a pair that's driven out lays none.",
    ),
    (
      summer.abandoned.size,
      "{pairs(summer.abandoned.size)} left a lonely, unsafe or noisy burrow.",
    ),
    (summer.homeless, "{pairs(summer.homeless)} found no burrow good enough."),
  ])
}

fn newcomers(summer: Summer) -> Text {
  if summer.settled.is_empty() { "" } else { ", {summer.settled.size} newly settled" }
}

pub fn chicks(summer: Summer) -> Text {
  if summer.broods.is_empty() { return "" }
  (taken, deserted, starved) = (met(summer, :taken), met(summer, :deserted), met(summer, :starved))
  sentences([
    (1, "{met(summer, :fledged)} of {summer.broods.size.with_noun("chick", "chicks")} fledged."),
    (taken, "Gulls took {taken}."),
    (deserted, "Disturbance cost {deserted}."),
    (starved, "Hunger took {starved}."),
  ])
}

fn losses(summer: Summer) -> Text {
  sentences([
    (summer.lost.size, "{roll_call(summer.lost)} didn't come back from the winter."),
    (summer.given_up.size, "We've stopped looking for {roll_call(summer.given_up)}."),
  ])
}

pub fn met(summer: Summer, fate: Fate) -> Int {
  summer.broods.count((_, brood) => brood.fate == fate)
}

// Joins the sentences whose count isn't zero.
fn sentences(counted: [(Int, Text)]) -> Text {
  counted.filter(((count, _)) => count > 0).map(((_, sentence)) => sentence).join(" ")
}

fn pairs(count: Int) -> Text { count.with_noun("pair", "pairs") }

fn roll_call(bands: [Band]) -> Text {
  match bands.map(name_of)[..] {
    [] => ""
    [only] => only
    [first, second] => "{first} and {second}"
    [first, second, third] => "{first}, {second} and {third}"
    [first, second, ..] => "{first}, {second} and {bands.size - 2} others"
  }
}
