import ./helpers { at, squares }

test "each thing needs its own kind of ground, and a square to itself" {
  var grounds = Grounds()
  expect grounds.add(:decoy, at("A1"), 1973) fails Refusal.wrong_ground
  expect grounds.add(:decoy, at("G1"), 1973) fails Refusal.wrong_ground
  expect grounds.add(:burrow, at("A5"), 1973) fails Refusal.too_hard
  grounds.add(:decoy, at("A5"), 1973)
  grounds.add(:burrow, at("G7"), 1973)
  expect grounds.add(:decoy, at("G7"), 1973) fails Refusal.taken
  expect grounds.all(:decoy) == [at("A5")] and grounds.count(:burrow) == 1
}

test "a wall goes on empty turf, boulders or rock" {
  var grounds = Grounds()
  for name in ["F6", "G7", "A5"] { grounds.add(:wall, at(name), 1973) }
  expect grounds.add(:wall, at("F6"), 1973) fails Refusal.taken
  expect grounds.add(:wall, at(each("A1", "G1", "D3", "B8")), 1973) fails Refusal.wrong_ground
}

test "a boardwalk grows from the jetty, and is taken up from its far end" {
  var grounds = Grounds()
  expect grounds.add(:boardwalk, at("C7"), 1973) fails Refusal.adrift
  for name in ["C8", "C7", "D7"] { grounds.add(:boardwalk, at(name), 1973) }
  expect grounds.route_to(at("D7")).map(spot => spot.name()) == ["B8", "C8", "C7", "D7"]

  expect grounds.take_away(at("C7")) fails Refusal.strands_walkers
  grounds.take_away(at("D7"))
  grounds.take_away(at("C7"))
  expect grounds.take_away(at("C7")) fails Refusal.nothing_there
}

// Reads a save that has just these things, each with the square that it joins.
fn read_saved(things: [(Str, Kind, Str)]) -> Grounds? {
  var fixtures = Map<Spot, Fixture>()
  for (name, kind, next) in things {
    fixtures[at(name)] = Fixture {
      kind,
      built: 1973,
      joins: if next == "" { none } else { at(next) },
    }
  }

  json.try_decode<Grounds>(json.encode(Unchecked { fixtures }))
}

data Unchecked { fixtures: Map<Spot, Fixture> }
Unchecked is Json

test "a save isn't read if something in it stands on the wrong ground" {
  expect read_saved([("A5", Kind.decoy, ""), ("G7", Kind.burrow, "")]) is not none
  expect read_saved([("A5", Kind.burrow, "")]) is none
  expect read_saved([(each("A1", "G1", "D3", "B8"), each(Kind.decoy, Kind.scarecrow), "")]) is none
}

test "a save is read only if all of its boardwalk reaches the jetty" {
  walk = Kind.boardwalk

  // Taking something away reorders the rest, so a stretch may be listed before the one it joins.
  expect read_saved([("D8", walk, "C8"), ("C8", walk, "B8")]) is not none

  expect read_saved([("C8", walk, "")]) is none
  expect read_saved([("D8", walk, "B8")]) is none
  expect read_saved([("D8", walk, "C8")]) is none
  expect read_saved([("D8", walk, "C8"), ("C8", Kind.decoy, "B8")]) is none
  expect read_saved([("C8", walk, "B8"), ("F6", walk, "G6"), ("G6", walk, "F6")]) is none
}

// Each step lays or takes up a stretch near the jetty, where they soon meet and branch.
test "a visitor can walk to every stretch, however the boardwalk was laid" (steps: [u8; 60]) {
  near = ["C8", "C7", "D8", "D7", "B7", "C6", "D6", "C9"].map(name => at(name))
  var grounds = Grounds()
  for step in steps {
    spot = near[step % 8]
    if step < 192 {
      grounds.add(:boardwalk, spot, 1973) catch _ {}
    } else {
      grounds.take_away(spot) catch _ {}
    }

    for end in grounds.all(:boardwalk) {
      route = grounds.route_to(end)
      expect route.first() == jetty and route.last() == end
      expect every i in 1..route.size { route[i - 1].sides().has(route[i]) }
    }
  }

  expect json.try_decode<Grounds>(json.encode(grounds)) == grounds
}

fn boardwalk(names: Str) -> Grounds {
  var grounds = Grounds()
  for spot in squares(names) { grounds.add(:boardwalk, spot, 1973) }
  grounds
}

test "a stretch that touches several walkways joins the one to its west, south, north or east" {
  (laid, joined) = each(
    ("C8 C7 D8 E8 E7 E6 D6", "C7"),
    ("C8 D8 E8 E7 E6 D6", "D8"),
    ("B7 B6 C6 D6 E6 E7", "D6"),
    ("C8 C9 D9 E9 E8 E7", "E7"),
  )
  expect boardwalk("{laid} D7").fixtures[at("D7")].joins == at(joined)
}

test "the end of a boardwalk can be carried to any square that joins the rest" {
  var grounds = boardwalk("C8 D8 E8")
  expect grounds.carry(at("E8"), at(each("J6", "F8"))) fails Refusal.adrift
  grounds.carry(at("E8"), at("C7"))
  expect grounds == boardwalk("C8 D8 C7")
}

test "the middle of a boardwalk can be carried only if the rest still reaches the jetty" {
  var grounds = boardwalk("C8 C7 D7 E7")
  expect grounds.carry(at("C7"), at(each("C9", "F7"))) fails Refusal.strands_walkers
  grounds.carry(at("C7"), at("D8"))
  expect grounds.route_to(at("E7")) == squares("B8 C8 D8 D7 E7")

  var ring = boardwalk("C8 C7 D7 D8")
  ring.carry(at("C7"), at("E7"))
  expect ring == grounds
}

// Spreads out from the jetty, with no regard for what joins what.
fn is_all_reached(stretches: [Spot]) -> Bool {
  var reached: List<Spot> = [jetty]
  for _ in stretches {
    reached += stretches.filter(
      spot => not reached.has(spot) and spot.sides().any(side => reached.has(side))
    )
  }

  reached.size == stretches.size + 1
}

fn kinds_and_ages(grounds: Grounds) -> Map<Spot, (Kind, Year)> {
  Map.of_pairs(grounds.fixtures.map((spot, thing) => (spot, (thing.kind, thing.built))))
}

const near_jetty = squares("C8 C7 D8 D7 B7 C6 D6 C9 B6 E7")

// Stretches of all ages, which meet in rings and branches, with a few decoys among them.
fn tangle(steps: [u8]) -> Grounds {
  var grounds = boardwalk("C8")
  for i, step in steps {
    grounds.add(
      if step % 7 == 6 { :decoy } else { :boardwalk },
      near_jetty[step % 10],
      1974 + i,
    ) catch _ {}
  }

  grounds
}

test "a thing is carried just when every stretch could still be walked to" (steps: [u8; 16]) {
  grounds = tangle(steps)
  for from in grounds.fixtures.keys() {
    for to in near_jetty.filter(spot => not grounds.fixtures.has(spot)) {
      var expected = kinds_and_ages(grounds), after = copy grounds
      expected[to] = expected[from]
      expected.swap_remove(from)
      if is_all_reached(expected.keys().filter(spot => expected[spot].0 == :boardwalk)) {
        after.carry(from, to)
        expect kinds_and_ages(after) == expected
      } else {
        // It's said to cut off the rest just if it does, unless it would touch no walkway at all.
        rest = grounds.all(:boardwalk).filter(spot => spot != from)
        is_beside = to.sides().any(side => side == jetty or grounds.holds(side, :boardwalk))
        if is_beside and not is_all_reached(rest) {
          expect after.carry(from, to) fails Refusal.strands_walkers
        } else {
          expect after.carry(from, to) fails Refusal.adrift
        }
      }
    }
  }
}

test "a thing is taken away just when every other stretch could still be walked to" (
  steps: [u8; 16],
  changes: [(u8, u8); 6],
) {
  var grounds = tangle(steps)
  for (from, to) in changes {
    grounds.carry(near_jetty[from % 10], near_jetty[to % 10]) catch _ {}
    for spot in grounds.fixtures.keys() {
      var expected = kinds_and_ages(grounds), after = copy grounds
      expected.swap_remove(spot)
      if is_all_reached(grounds.all(:boardwalk).filter(other => other != spot)) {
        after.take_away(spot)
        expect kinds_and_ages(after) == expected
        expect json.try_decode<Grounds>(json.encode(after)) == after
      } else {
        expect after.take_away(spot) fails Refusal.strands_walkers
      }
    }
  }
}
