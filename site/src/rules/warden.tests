// A warden who plays by rules of thumb, so that tests can reach the middle and the end of a game.
import ./advice { advise }
import ./game { Game, Play }
import ./grounds
import ./helpers { at }
import ./island { Spot, spots }
import ./stage

fn try_play(edit state: Game, play: Play, spot: Spot) -> Bool {
  state.play(play, spot) catch _ { return false }
  true
}

fn empty_burrows(state: Game) -> List<Spot> {
  land = state.habitat()
  land.burrows
    .filter(spot => land.is_free(spot, state.fostered))
    .sorted_by(spot => -land.rate(spot).appeal())
}

fn dig(edit state: Game) -> Bool {
  land = state.habitat()
  sites = spots.filter(spot => state.objection(:build(:burrow), spot) is none)
  best = sites.max_by(spot => land.rate(spot).appeal() - spot.distance(at("H7"))) else return false
  try_play(edit state, :build(:burrow), best)
}

fn keep_empty(edit state: Game, wanted: Int) {
  while empty_burrows(state).size < wanted and dig(edit state) {}
}

fn build_all(edit state: Game, kind: grounds.Kind, names: Str) {
  for name in names.words() { _ = try_play(edit state, :build(kind), at(name)) }
}

pub fn prepare(edit state: Game) {
  age = state.summers.size
  if age == 0 { build_all(edit state, :boardwalk, "C8 C7 C6 C5 D8") }
  if age >= 8 { build_all(edit state, :scarecrow, "K7 H4") }
  if state.census().is_thriving() {
    for spot in state.grounds.all(:decoy) { state.play(:take_away, spot) }
  } else if age >= 4 {
    build_all(edit state, :decoy, "F6 I7 H9 G5 A5 A6 B7 D9")
  }

  due = state.colony.birds.count(
    bird => bird.status == :loafing or (bird.status == :at_sea and bird.due() == state.year())
  )
  room = (due + 1) / 2
  keep_empty(edit state, room + if age < 8 { 10 } else { 1 })
  if age >= 8 { return }
  burrows = empty_burrows(state)
  for spot in burrows[min(room, burrows.size)..] { _ = try_play(edit state, :relocate_chick, spot) }
}

pub fn played(seed: u32, years: Int) -> Game { tended(Game(seed), years) }

// The same game with no storms, as it would have gone before there were any.
pub fn played_in_calm(seed: u32, years: Int) -> Game { tended(stage.calm(seed), years) }

fn tended(take state: Game, years: Int) -> Game {
  for _ in 0..years {
    prepare(edit state)
    state.run_summer()
  }

  state
}

// Does just what the page's advice says, as a newcomer would, for as long as that changes anything.
pub fn follow_advice(edit state: Game) {
  loop {
    before = copy state
    step = match advise(state) {
      :brace(_, _, meanwhile) => meanwhile
      other => other
    }

    match step {
      :build_wall(_, site) => {
        if site.is_burrow { state.play(:take_away, site.spot) }
        state.play(:build(:wall), site.spot)
      }
      :dig => keep_empty(edit state, 7)
      :relocate(leaving) => {
        keep_empty(edit state, 7)
        burrows = empty_burrows(state)
        for spot in burrows[min(leaving, burrows.size)..] {
          _ = try_play(edit state, :relocate_chick, spot)
        }
      }
      :lay_boardwalk => build_all(edit state, :boardwalk, "C8 C7 D8")
      :put_out_decoys(_) | :rescue(_) => build_all(edit state, :decoy, "E6 E9 J8 H4")
      :make_room(_, _) => _ = dig(edit state)
      :take_in_decoys => for spot in state.grounds.all(:decoy) { state.play(:take_away, spot) }
      else => return
    }

    if state == before { return }
  }
}

// The game of a newcomer who has only followed the advice, as a spring begins.
pub fn advised(seed: u32, until: Int) -> Game {
  var state = Game(seed)
  while state.year() < until {
    follow_advice(edit state)
    state.run_summer()
  }

  state
}
