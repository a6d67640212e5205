// The tool that the warden is holding, and the square that it's over.
import widgets/toasts
import ./rules/game { Play }
import ./rules/grounds { Kind, Refusal }
import ./rules/island { Spot, spot_at }
import ./rules/survey
import ./scene/layout { Point, spot_under }
import ./screen
import ./session

pub table Tool | label: Str  | play: Play? {
  look         | "Look"      | none
  burrow       | "Burrow"    | :build(:burrow)
  chick        | "Chick"     | :relocate_chick
  decoy        | "Decoy"     | :build(:decoy)
  boardwalk    | "Boardwalk" | :build(:boardwalk)
  scarecrow    | "Scarecrow" | :build(:scarecrow)
  remove       | "Take away" | :take_away
  wall         | "Wall"      | :build(:wall)
  carry        | "Move"      | none
}

// A thing, and the spring in which it was chosen.
pub data Choice { spot: Spot, kind: Kind, seed: u32, year: Int }

// The keyboard's cursor starts in the middle of the turf.
const middle = Spot { column: 6, row: 5 }

pub var tool = Tool.burrow
pub var cursor: Spot? = none

// Where the pointer was last seen, while it's dragging.
var dragged_to: Point? = none

// The square where the pointer went down, until it lifts or leaves that square.
var click_began: Spot? = none

var choice: Choice? = none
var refusals_showing = Set<Refusal>()

// What the Move tool has hold of. It lapses with its spring or its thing, whichever tab ends them.
pub live chosen = if @choice is some(made) and choice_at(made.spot) == made {
  @choice
} else {
  none
}

live play = if @chosen is some(thing) { some(Play.carry_from(thing.spot)) } else { @tool.play }

pub live objection = if @play is some(play) and @cursor is some(spot) {
  session.game.objection(play, spot)
} else if @tool == :carry and @cursor is some(spot) {
  session.game.objection_to_lifting(spot)
} else {
  none
}

pub live is_refused = @objection is not none

// The kind of thing that a click would put down.
pub live held: Kind? = if @tool.play is some(:build(kind)) { kind } else { @chosen?.kind }

// The squares that a wall would shelter, while one is held over a square that can take it.
pub live lee: List<Spot> = if @held == :wall
    and @cursor is some(spot)
    and @objection is none | some(:too_dear) {
  survey.lee(session.game, spot)
} else {
  []
}

fn choice_at(spot: Spot) -> Choice? {
  kind = try session.latest.grounds.fixtures.get(spot)?.kind
  Choice { spot, kind, seed: session.latest.seed, year: session.latest.year() }
}

pub fn let_go() { @choice = none }

pub fn pick_up(next: Tool) {
  if next != @tool { let_go() }
  @tool = next
  release()
}

pub fn begin_click(point: Point) { @click_began = spot_under(point) }

// The Move tool waits for a whole click on one square, so that a drag moves nothing.
pub fn end_click(point: Point) {
  if @tool == :carry and @click_began is some(spot) and spot_under(point) == spot {
    @cursor = spot
    use_tool_or_explain()
  }

  release()
}

pub fn press(point: Point) {
  if @tool == :carry { return move_to(point) }

  // A finger's first tap only shows a pair's square or a wall's shelter, as a mouse does by
  // pointing.
  if @tool is :look | :wall and @cursor != spot_under(point) { return move_to(point) }
  (@cursor, @dragged_to) = (spot_under(point), point)
  use_tool_or_explain()
}

pub fn release() { (@dragged_to, @click_began) = (none, none) }

pub fn put_away() {
  @cursor = none
  release()
}

// A drag uses the tool on every square that it crosses, however fast the pointer goes, and passes
// quietly over those where the tool can't be used.
pub fn move_to(point: Point) {
  if @dragged_to is some(from) {
    for square in layout.squares_entered(from, point) {
      @cursor = square
      use_tool()
    }

    @dragged_to = point
  }

  @cursor = spot_under(point)
  if @cursor != @click_began { @click_began = none }
}

// Returns false for a key that means nothing here. Only the arrows act again while they're held.
pub fn hear_key(key: Str, is_repeat: Bool) -> Bool {
  match key {
    "ArrowLeft" => step(-1, 0)
    "ArrowRight" => step(1, 0)
    "ArrowUp" => step(0, -1)
    "ArrowDown" => step(0, 1)
    "Enter" | " " if is_repeat => {}
    "Enter" | " " => if @cursor is none { @cursor = middle } else { use_tool_or_explain() }
    else => return false
  }

  true
}

fn step(across: Int, down: Int) {
  @cursor = if @cursor is some(here) {
    spot_at(here.column + across, here.row + down) else here
  } else {
    middle
  }
}

fn use_tool_or_explain() {
  if session.is_summer { return }
  if @tool == :look { return meet_residents() }
  if @chosen is some(thing) and @cursor == thing.spot { return let_go() }
  if @objection is some(refusal) { return explain(refusal) }
  if @tool == :carry and @chosen is none and @cursor is some(spot) {
    @choice = choice_at(spot)
  } else {
    use_tool()
  }
}

// Only a toast with a button says when it has gone, which may be early or late.
action explain(refusal: Refusal) {
  overlap if running

  if not @refusals_showing.add(refusal) { return }
  _ = await toasts.show_with_button(refusal.message, "OK", kind: :warning, duration: 3s)
  @refusals_showing.swap_remove(refusal)
}

fn meet_residents() {
  if @cursor is some(spot) and session.game.colony.nests.get(spot) is some(pair) {
    put_away()
    screen.look_up(pair.female)
  }
}

fn use_tool() {
  if @play is some(play) and @cursor is some(spot) and not @is_refused {
    session.play(play, spot)
    let_go()
  }
}
