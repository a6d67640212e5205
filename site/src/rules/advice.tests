import ./helpers { at }
import ./warden

test "a new warden is led through burrows, chicks, a boardwalk and decoys" {
  var state = Game(1)
  expect advise(state) == :dig
  for name in ["G7", "G8", "H8", "F7", "F8", "G9"] { state.play(:build(:burrow), at(name)) }
  expect advise(state) == :relocate(0)
  for spot in state.grounds.all(:burrow) { state.play(:relocate_chick, spot) }
  expect advise(state) == :lay_boardwalk
  state.play(:build(:boardwalk), at("C8"))
  expect advise(state) == :wait

  for _ in 0..5 { state.run_summer() }
  expect advise(state) == :put_out_decoys(state.colony.birds.size)
}

test "birds that are due need burrows without chicks in them" {
  var state = warden.played(1, 5)
  for spot in survey.vacancies(state) { state.play(:take_away, spot) }

  // Nine birds are due, and eight decoys draw 54% of them.
  expect advise(state) == :make_room(2, 0)
}

test "a thriving colony is told to lose its decoys, and then to hold on" {
  var state = warden.played_in_calm(1, 15)
  expect advise(state) == :take_in_decoys
  warden.prepare(edit state)
  expect advise(state) == :hold_steady(3)
  state.run_summer()
  expect advise(state) == :hold_steady(2)
}

test "a newcomer who only follows the advice wins in the end" {
  set_time_limit(120s)
  var state = Game(each(1, 2, 3, 4, 5, 6))
  while state.year_won() is none and state.summers.size < 40 {
    warden.follow_advice(edit state)
    state.run_summer()
  }

  expect state.year_won() is not none
}
