import ./helpers { at }
import ./island { Spot }
import ./stage { Stage }
import ./warden

test "a new warden is led through burrows, chicks, a boardwalk and decoys" {
  var state = Game(1)
  expect advise(state) == :dig
  for name in ["G7", "G8", "H8", "F7", "F8", "G9"] { state.play(:build(:burrow), at(name)) }
  expect advise(state) == :relocate(0)
  for spot in state.grounds.all(:burrow) { state.play(:relocate_chick, spot) }
  expect advise(state) == :lay_boardwalk
  state.play(:build(:boardwalk), at("C8"))
  expect advise(state) == :wait

  for _ in 0..5 { state.run_summer() }
  expect advise(state) == :put_out_decoys(state.colony.birds.size)
}

test "birds that are due need burrows without chicks in them" {
  var state = warden.played(1, 5)
  for spot in survey.vacancies(state) { state.play(:take_away, spot) }

  // Nine birds are due, and eight decoys draw 54% of them.
  expect advise(state) == :make_room(2, 0)
}

test "a thriving colony is told to lose its decoys, and then to hold on" {
  var state = warden.played_in_calm(1, 15)
  expect advise(state) == :take_in_decoys
  warden.prepare(edit state)
  expect advise(state) == :hold_steady(3)
  state.run_summer()
  expect advise(state) == :hold_steady(2)
}

test "a newcomer who only follows the advice wins within thirty years" {
  set_time_limit(120s)
  var state = Game(u32(each(1..31)))
  while state.year_won() is none and state.summers.size < 30 {
    warden.follow_advice(edit state)
    state.run_summer()
  }

  expect state.year_won() is not none
}

test "threatened pairs come first, in both springs, with the wall that helps most of them" {
  // The pair at N6 has no company, and is about to leave.
  state = Stage { wind: :west, year: each(1982, 1983), pairs: "E5 E6 F6 G6 N6" }.game()
  expect advise(state).words() == "The storm threatens 4 pairs. A wall at D6 would help 3 of them."
}

test "a pair is threatened if its only company is" {
  state = Stage { wind: :south, pairs: "H5", decoys: "H6" }.game()
  expect advise(state).words() == "The storm threatens 1 pair. A wall at H7 would help them."
}

test "with no empty square upwind, a wall can replace an empty burrow" {
  state = Stage { wind: :west, pairs: "H6", burrows: "G6", decoys: "E6 F6 I6" }.game()
  expect advise(state).words()
    == "The storm threatens 1 pair. A wall at G6, in place of the empty burrow, would help them."
}

test "a wall isn't advised if its gulls would make a pair leave" {
  state = Stage { wind: :west, pairs: "H6", decoys: "E6 F6" }.game()
  expect advise(state) is :brace(1, none, _)
}

test "when no wall can be built, the advice is to make room for the pairs that will be driven out" {
  poor = Stage { wind: :west, pairs: "H6", decoys: "I5 I7", fund: 149 }
  room =
    "About 1 pair will want a home, and 0 empty burrows suit them. Good ones have a green tick."
  expect advise(poor.game()).words()
    == "The storm threatens 1 pair. A wall at E6 would help, but the fund can't pay. {room}"
  expect advise(Stage { ..poor, fund: 150 }.game()) is :build_wall(_, _)
  expect advise(Stage { ..poor, chicks: "E6 F6 G6" }.game()).words()
    == "The storm threatens 1 pair. There's no good place for a wall. {room}"
}

test "decoys that the storm will wreck don't count for the birds that are due" {
  expect advise(Stage { wind: :west, decoys: "E5 E6 E7 E8", due: 6 }.game()) == :put_out_decoys(6)
}

test "a wall that's advised can be built, and puts no other pair at risk" (
  seed: u8,
  walls: [Spot; 4],
) {
  set_time_limit(120s)
  var state = warden.played(seed, 9 + seed % 2)
  if seed % 3 == 0 { state.set_boats(:busy) }
  for spot in walls {
    state.play(:build(:wall), spot) catch _ {}
  }

  while advise(state) is :build_wall(_, site) {
    (threatened, unhappy, marked) =
      (defense.threatened(state), survey.unhappy_homes(state), state.announced_threat().victims)
    if site.is_burrow { state.play(:take_away, site.spot) }
    state.play(:build(:wall), site.spot)
    expect state.announced_threat().victims.size < marked.size
    for home in defense.threatened(state) + survey.unhappy_homes(state) {
      expect threatened.has(home) or unhappy.has(home)
    }
  }
}
