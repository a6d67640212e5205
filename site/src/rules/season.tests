import ./helpers { all_home, at, founders }

test "no bird lands early, or on an island with no puffins to see" (seed: u32) {
  var rng = random.new(seed), early = founders(1977), due = founders(1978)
  expect call_home(edit early, 12, edit rng).is_empty()
  expect call_home(edit due, 0, edit rng).is_empty()
}

test "birds come home about as often as the page says, and half as often when late" {
  var rng = random.new(1), on_time = 0, late = 0
  for _ in 0..500 {
    var due = founders(1978), overdue = founders(1979)
    on_time += call_home(edit due, 10, edit rng).size
    late += call_home(edit overdue, 10, edit rng).size
  }

  expect homing_chance(10, 0) == 60 and homing_chance(1, 40) == 66
  expect 1120 < on_time < 1280 and 530 < late < 670
}

test "hope lasts for two years after a bird is due" {
  var waiting = founders(1979), overdue = founders(1980)
  expect give_up_hope(edit waiting).is_empty()
  expect give_up_hope(edit overdue) == [1, 2, 3, 4]
}

test "chicks fledge about as often as the page says" {
  rating = Rating { company: 1, safety: 5, disturbance: 2 }
  expect risks(rating, :lean) == Risks { gulls: 20, fright: 14, hunger: 40 }
  expect risks(rating, :gulls, is_hand_fed: true) == Risks { gulls: 40, fright: 14, hunger: 0 }
  expect risks(rating, :lean).chance_to_fledge() == 41

  var rng = random.new(1)
  fates = List.filled_by(2000, _ => draw_fate(risks(rating, :lean), edit rng))
  expect 760 < fates.count(fate => fate == :fledged) < 890
}

test "winter is hardest on the old, and then on birds with no burrow" {
  single = all_home().birds[0]
  nester = Bird { ..single, status: :nesting(at("E5")) }
  expect [winter_risk(nester, 1997), winter_risk(single, 1997), winter_risk(nester, 1998)]
    == [4, 20, 30]
}
