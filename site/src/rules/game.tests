import ./helpers { at, squares }
import ./stage { Stage }
import ./warden

test "a chick needs an empty burrow, and goes back before its burrow does" {
  var game = Game(1)
  expect game.play(:relocate_chick, at("F6")) fails Refusal.no_burrow
  game.play(:build(:burrow), at("F6"))
  game.play(:relocate_chick, at("F6"))
  expect game.play(:relocate_chick, at("F6")) fails Refusal.occupied
  expect game.fund == 1370

  game.play(:take_away, at("F6"))
  expect game.fund == 1450 and game.grounds.holds(at("F6"), :burrow)
  game.play(:take_away, at("F6"))
  expect game == Game(1)
}

test "the permit allows ten chicks, and the fund can be spent to its last dollar" {
  var game = Game(1)
  row = island.spots.filter(spot => spot.row == 5 and spot.terrain() == :turf)
  for spot in row[..11] { game.play(:build(:burrow), spot) }
  for spot in row[..10] { game.play(:relocate_chick, spot) }
  expect game.play(:relocate_chick, row[10]) fails Refusal.no_permit

  game.play(:build(:scarecrow), at("D4"))
  expect game.fund == 0
  expect game.play(:build(:decoy), at("G4")) fails Refusal.too_dear
}

test "each thing has its price, and goes back for it in the same spring" {
  (kind, price) = each(
    (Kind.decoy, 40),
    (Kind.burrow, 50),
    (Kind.boardwalk, 30),
    (Kind.scarecrow, 150),
    (Kind.wall, 150),
  )
  var game = Game(1)
  game.play(:build(:boardwalk), at("C8"))
  game.play(:build(kind), at("D8"))
  expect game.fund == 1470 - price and game.grounds.holds(at("D8"), kind)
  game.play(:take_away, at("D8"))
  expect game.fund == 1470
}

test "last year's things go back for nothing" {
  var game = Game(1)
  game.play(:build(:decoy), at("A6"))
  game.set_boats(:closed)
  game.run_summer()
  game.play(:take_away, at("A6"))
  expect game.fund == 1500 - 40 + 500
}

test "an old boardwalk's first stretch can go, if the rest reach the jetty by another" {
  var game = Stage { year: 1974, boardwalk: "C8 D8 D7 C7 B7", fund: 500 }.game()
  for spot in squares("C8 D8 D7") { game.play(:take_away, spot) }
  expect game.grounds.all(:boardwalk) == squares("B7 C7") and game.fund == 500
}

test "a nesting pair's burrow can't be filled in, or lent to a chick" {
  var game = warden.played(1, 7)
  home = game.colony.nests.keys()[0]
  expect game.play(:take_away, home) fails Refusal.occupied
  expect game.play(:relocate_chick, home) fails Refusal.occupied
}

test "a nesting pair's burrow can't be carried off" {
  var game = Stage { pairs: "F6" }.game()
  expect game.play(:carry_from(at("F6")), at("J6")) fails Refusal.pair_at_home
}

test "a thing is carried for $10, to an empty square that it could be built on" {
  var game = Stage { burrows: "H6", decoys: "J6", fund: 29 }.game()
  expect game.play(:carry_from(at("F6")), at("K6")) fails Refusal.nothing_to_move
  expect game.play(:carry_from(at("H6")), at("F2")) fails Refusal.too_hard
  expect game.play(:carry_from(at("H6")), at("A1")) fails Refusal.wrong_ground
  expect game.play(:carry_from(at("H6")), at(each("H6", "J6"))) fails Refusal.taken

  game.play(:carry_from(at("H6")), at("K6"))
  game.play(:carry_from(at("J6")), at("F2"))
  expect game.grounds.all(:burrow) == [at("K6")] and game.grounds.all(:decoy) == [at("F2")]
  expect game.fund == 9
  expect game.play(:carry_from(at("K6")), at("H6")) fails Refusal.too_dear
}

test "a relocated chick goes with its burrow, even when the permit is used up" {
  // The chick at F6 is the only one in the storm's path.
  chicks = "F6 I5 J5 K5 L5 M5 N5 I7 J7 K7"
  var game = Stage { wind: :west, chicks }.game()
  game.play(:carry_from(at("F6")), at("J6"))
  expect game.fostered == Set.of(squares(chicks.replace("F6", "J6"))) and game.fund == 990

  game.run_summer()
  expect game.summers[10].broods.size == 10 and game.summers[10].broods.has(at("J6"))
}

test "with no storms, a sensible warden wins in under twenty-five years" {
  set_time_limit(120s)
  game = warden.played_in_calm(each(1, 2, 3, 4), 25)
  expect game.year_won() is some(1985..=1997)
  expect game.summers.flat_map(past => past.milestones).sorted_by(goal => Int(goal))
    == Milestone.all
  expect json.try_decode<Game>(json.encode(game)) == game
}

test "without decoys, chicks fledge but never come home" {
  var game = Game(each(1, 2, 3))
  game.play(:build(:burrow), at("G7"))
  for _ in 0..12 {
    game.play(:relocate_chick, at("G7"))
    game.run_summer()
  }

  expect game.colony.birds.size > 5 and game.colony.birds.all(bird => bird.returned is none)
}

test "the first summer is fair, and later ones are fair three times in eight" {
  var outlooks = List<Outlook>()
  for seed in 0..800 {
    var game = Game(u32(seed))
    expect game.outlook() == :fair
    game.run_summer()
    outlooks.push(game.outlook())
  }

  for outlook in Outlook.all {
    seen = outlooks.count(other => other == outlook)
    expect if outlook == :fair { 260 < seen < 340 } else { 70 < seen < 130 }
  }
}

test "a save isn't read if its logbook skips or repeats a year" {
  saved = json.encode(warden.played(1, 3))
  expect json.try_decode<Game>(saved) is not none
  expect json.try_decode<Game>(saved.replace(`"year":1974`, `"year":1973`)) is none
  expect json.try_decode<Game>(saved.replace(`"year":1976`, `"year":1977`)) is none
}

type Step = act(Play, Spot) | sail(Boats) | plan_well | wait

test "the summers' reports add up to the register and the fund" (seed: u32, steps: [Step; 24]) {
  set_time_limit(120s)
  var game = warden.played(seed % 50, 6)
  for step in steps {
    match step {
      :act(play, spot) => game.play(play, spot) catch _ { continue }
      :sail(boats) => game.set_boats(boats)
      :plan_well => warden.prepare(edit game)
      :wait => {
        before = copy game
        game.run_summer()
        expect_true_report(before, game)
      }
    }
  }

  expect game.summers.size == game.year() - 1973
}

fn expect_true_report(before: Game, after: Game) {
  report = after.summers[after.summers.size - 1]
  birds = after.colony.birds
  expect report.returned
    == birds.filter(bird => bird.returned == report.year).map(bird => bird.band)
  expect (report.lost + report.given_up).sorted()
    == birds.filter(bird => bird.status == :gone(report.year)).map(bird => bird.band)
  (driven_out, chicks_lost) = (report.driven_out(), report.storm?.chicks_lost.size else 0)
  expect report.broods.size
    == after.colony.nests.count((_, pair) => not driven_out.has(pair))
      + before.fostered.size
      - chicks_lost
  expect report.broods.count((_, brood) => brood.fate == :fledged)
    == birds.size - before.colony.birds.size
  expect report.census == after.census()
  expect after.fund == before.fund + report.grant + 4 * report.visitors + report.awards()
  expect report.settled.all(spot => after.habitat().rate(spot).invites())
}
