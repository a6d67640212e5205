import ./helpers { at, squares }

const bare = Habitat(Grounds(), Map(), :closed)

test "a neighbor counts twice, a puffin two squares off counts once, and any farther is unseen" {
  habitat = Habitat { ..bare, decoys: squares("F5 H6 J6"), nests: squares("F6 D4 C6") }
  expect habitat.rate(at("F6")).company == 2 + 1 + 1
  expect Habitat { ..bare, nests: squares("F6") }.rate(at("F6")).company == 0
}

test "gulls take safety away, and boulders and scarecrows give it back" {
  expect ["E7", "G2", "K6", "G7", "M7"].map(name => bare.rate(at(name)).safety) == [6, 1, 3, 8, 4]
  guarded = Habitat { ..bare, scarecrows: squares("K4 L5") }
  expect guarded.rate(at("K6")) == Rating { company: 0, safety: 6, disturbance: 2 }
}

test "walls cost their neighbors 2 safety, once, before it's kept within 0 to 10" {
  expect ["", "G6", "G6 I5", "F6", "H6"].map(
    walls => Habitat { ..bare, walls: squares(walls) }.rate(at("H6")).safety
  ) == [5, 3, 3, 5, 5]

  guarded = Habitat { ..bare, scarecrows: squares("E7") }
  expect guarded.rate(at("G7")).safety == 10
  expect Habitat { ..guarded, walls: squares("H7") }.rate(at("G7")).safety == 9
  expect Habitat { ..bare, walls: squares("H2") }.rate(at("G2")).safety == 0
}

test "disturbance falls off with distance from the boardwalk" (case: Boats) {
  habitat = Habitat { ..bare, walkways: squares("C6"), boats: case }
  heard = squares("D6 E6 F6 G6").map(spot => Int(habitat.rate(spot).disturbance))
  expect heard == match case {
    :closed => [0, 0, 0, 0]
    :cautious => [4, 2, 0, 0]
    :busy => [8, 5, 3, 1]
  }
}

test "the safest burrow stays empty while no puffin can be seen from it" {
  habitat = Habitat { ..bare, burrows: squares("G7") }
  expect habitat.rate(at("G7")).appeal() == appeal_to_settle
  expect habitat.choose_burrow(Set()) is none
  expect Habitat { ..habitat, decoys: squares("I7") }.choose_burrow(Set()) == at("G7")
}

test "a pair takes the best burrow that has no pair and no chick in it" {
  habitat = Habitat { ..bare, burrows: squares("E7 G7 G8"), decoys: squares("F7 F6") }
  expect habitat.choose_burrow(Set()) == at("G7")
  expect habitat.choose_burrow(Set.of([at("G7")])) == at("G8")
  expect Habitat { ..habitat, nests: squares("G7 G8") }.choose_burrow(Set()) == at("E7")
}
