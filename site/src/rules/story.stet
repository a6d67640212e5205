// A summer, told in the words of the warden's logbook.
import ./colony { Band }
import ./names { name_of }
import ./season { Fate }
import ./summer { Summer }

pub fn tell(summer: Summer) -> List<Text> {
  [arrivals(summer), nesting(summer), chicks(summer), losses(summer)].filter(
    line => not line.is_empty()
  )
}

pub fn arrivals(summer: Summer) -> Text {
  if not summer.returned.is_empty() { return "{roll_call(summer.returned)} came home." }
  if summer.census.pairs == 0 { "No puffin came in from the sea." } else { "" }
}

pub fn nesting(summer: Summer) -> Text {
  sentences([
    (summer.census.pairs, "{pairs(summer.census.pairs)} nested{newcomers(summer)}."),
    (
      summer.abandoned.size,
      "{pairs(summer.abandoned.size)} left a lonely, unsafe or noisy burrow.",
    ),
    (summer.homeless, "{pairs(summer.homeless)} found no burrow good enough."),
  ])
}

fn newcomers(summer: Summer) -> Text {
  if summer.settled.is_empty() { "" } else { ", {summer.settled.size} newly settled" }
}

pub fn chicks(summer: Summer) -> Text {
  if summer.broods.is_empty() { return "" }
  (taken, deserted, starved) = (met(summer, :taken), met(summer, :deserted), met(summer, :starved))
  sentences([
    (1, "{met(summer, :fledged)} of {summer.broods.size.with_noun("chick", "chicks")} fledged."),
    (taken, "Gulls took {taken}."),
    (deserted, "Disturbance cost {deserted}."),
    (starved, "Hunger took {starved}."),
  ])
}

fn losses(summer: Summer) -> Text {
  sentences([
    (summer.lost.size, "{roll_call(summer.lost)} didn't come back from the winter."),
    (summer.given_up.size, "We've stopped looking for {roll_call(summer.given_up)}."),
  ])
}

pub fn met(summer: Summer, fate: Fate) -> Int {
  summer.broods.count((_, brood) => brood.fate == fate)
}

// Joins the sentences whose count isn't zero.
fn sentences(counted: [(Int, Text)]) -> Text {
  counted.filter(((count, _)) => count > 0).map(((_, sentence)) => sentence).join(" ")
}

fn pairs(count: Int) -> Text { count.with_noun("pair", "pairs") }

fn roll_call(bands: [Band]) -> Text {
  match bands.map(name_of)[..] {
    [] => ""
    [only] => only
    [first, second] => "{first} and {second}"
    [first, second, third] => "{first}, {second} and {third}"
    [first, second, ..] => "{first}, {second} and {bands.size - 2} others"
  }
}
