import ./game { Game }
import ./helpers { at, next_report }
import ./island
import ./season { Brood }
import ./stage { Stage }
import ./summer { Census }

fn empty_summer() -> Summer {
  var state = Game(1)
  next_report(edit state)
}

test "an empty summer takes one line" {
  expect tell(empty_summer()) == ["No puffin came in from the sea."]
}

test "a busy summer gives each figure in its place" {
  var broods = Map<island.Spot, Brood>()
  fates: List<Fate> = [:fledged, :fledged, :fledged, :fledged, :taken, :taken, :deserted]
  for i, fate in fates { broods[island.spots[i]] = Brood { parents: none, fate } }
  busy = Summer {
    ..empty_summer(),
    returned: [1, 2, 3, 4, 5],
    lost: [7],
    given_up: [8, 9, 10],
    settled: [at("E5"), at("F5")],
    abandoned: [at("G5")],
    homeless: 3,
    broods,
    census: Census { pairs: 6, natives: 0, decoys: 0 },
  }

  expect tell(busy) == [
    "Pip, Skerry and 3 others came home.",
    "6 pairs nested, 2 newly settled. 1 pair left a lonely, unsafe or noisy burrow. 3 pairs found no burrow good enough.",
    "4 of 7 chicks fledged. Gulls took 2. Disturbance cost 1.",
    "Nell didn't come back from the winter. We've stopped looking for Oskar, Thrift and Barnacle.",
  ]
}

fn told(setting: Stage) -> List<Text> {
  var state = setting.game()
  tell(next_report(edit state))
}

test "a storm's report lists all that it wrecked, and names every pair that it drove out" {
  expect told(Stage {
    wind: :south,
    pairs: "H6 G6 F6 E6",
    chicks: "E7",
    decoys: "F7 A6",
    scarecrows: "K6",
  })
    == [
      "A storm from the south wrecked 5 burrows (E6, F6, G6, H6, E7), 2 decoys (A6, F7) and 1 scarecrow (K6). 1 relocated chick was lost.",
      "It drove out 4 pairs: Nell and Oskar (E6), Bramble and Fathom (F6), Mabel and Tuck (G6), Pip and Skerry (H6).",
      "No puffin came in from the sea.",
      "4 pairs found no burrow good enough.",
    ]
}

test "a storm that does no harm is still reported" {
  expect told(Stage { wind: :east })
    == ["A storm from the east wrecked nothing.", "No puffin came in from the sea."]
}
