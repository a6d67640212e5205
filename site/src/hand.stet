// The tool that the warden is holding, and the square that it's over.
import widgets/toasts
import ./rules/game { Play }
import ./rules/grounds { Kind }
import ./rules/island { Spot, spot_at }
import ./rules/refusal { Refusal }
import ./rules/survey
import ./scene/layout { Point, spot_under }
import ./screen
import ./session

// What using a tool on a square does.
pub type Job =
  | meet_residents
  | play(Play)
  | choose_thing  // Once a thing is chosen, the job is the play that carries it.

// How a pointer uses a tool. A finger acts as it lifts, so that a swipe can scroll the page.
pub type Gesture =
  | drag  // It acts at once, and then on each square that it's dragged into.
  | aim_then_drag  // The same, if it was already over the square. So a finger has to tap twice.
  | click  // It acts once it has gone down and come up on one square, so a drag does nothing.

pub table Tool | label: Str  | job: Job                  | gesture: Gesture {
  look         | "Look"      | :meet_residents           | :aim_then_drag
  burrow       | "Burrow"    | :play(:build(:burrow))    | :drag
  chick        | "Chick"     | :play(:relocate_chick)    | :drag
  decoy        | "Decoy"     | :play(:build(:decoy))     | :drag
  boardwalk    | "Boardwalk" | :play(:build(:boardwalk)) | :drag
  scarecrow    | "Scarecrow" | :play(:build(:scarecrow)) | :drag
  take_away    | "Take away" | :play(:take_away)         | :drag
  wall         | "Wall"      | :play(:build(:wall))      | :aim_then_drag
  carry        | "Move"      | :choose_thing             | :click
}

// A press that's under way. A click is over if the pointer leaves its square.
type Press = dragging(last_seen: Point) | clicking(Spot)

// A thing, and the spring in which it was chosen.
pub data Choice { spot: Spot, kind: Kind, seed: u32, year: Int }

// The keyboard's cursor starts in the middle of the turf.
const middle = Spot { column: 6, row: 5 }

pub var tool = Tool.burrow
pub var cursor: Spot? = none

var press: Press? = none
var choice: Choice? = none
var refusals_showing = Set<Refusal>()

// What the Move tool has hold of. It lapses with its spring or its thing, whichever tab ends them.
pub live chosen = if @choice is some(made) and choice_at(made.spot) == made {
  @choice
} else {
  none
}

live job = if @chosen is some(thing) { Job.play(:carry_from(thing.spot)) } else { @tool.job }

pub live objection = if @cursor is some(spot) { objection_to(@job, spot) } else { none }
pub live is_refused = @objection is not none

// The kind of thing that a click would put down.
pub live held: Kind? = if @job is :play(:build(kind)) { kind } else { @chosen?.kind }

// The squares that a wall would shelter, while one is held over a square that can take it.
pub live lee: List<Spot> = if @held == :wall
    and @cursor is some(spot)
    and @objection is none | some(:too_dear) {
  survey.lee(session.game, spot)
} else {
  []
}

fn objection_to(job: Job, spot: Spot) -> Refusal? {
  match job {
    :meet_residents => none
    :play(play) => session.game.objection(play, spot)
    :choose_thing => session.game.objection_to_carrying_from(spot)
  }
}

fn choice_at(spot: Spot) -> Choice? {
  kind = try session.latest.grounds.fixtures.get(spot)?.kind
  Choice { spot, kind, seed: session.latest.seed, year: session.latest.year() }
}

pub fn drop_choice() { @choice = none }
pub fn end_press() { @press = none }

pub fn pick_up(next: Tool) {
  if next != @tool { drop_choice() }
  @tool = next
  end_press()
}

pub fn leave_island() {
  @cursor = none
  end_press()
}

pub fn pointer_down(point: Point, is_finger: Bool) {
  if @tool.gesture == :click { @press = spot_under(point).map(spot => Press.clicking(spot)) }
  if not is_finger { act_or_aim(point) }
}

// A drag uses the tool on every square that it crosses, however fast the pointer goes, and passes
// quietly over those where the tool can't be used.
pub fn pointer_over(point: Point) {
  match @press {
    some(:dragging(last_seen)) => {
      for square in layout.squares_entered(last_seen, point) {
        @cursor = square
        play_if_allowed()
      }

      @press = :dragging(point)
    }
    some(:clicking(spot)) if spot_under(point) != spot => end_press()
    else => {}
  }

  @cursor = spot_under(point)
}

pub fn pointer_up(point: Point, is_finger: Bool) {
  if is_finger { act_or_aim(point) }
  if @press is some(:clicking(spot)) and spot_under(point) == spot {
    @cursor = spot
    use_tool_or_explain()
  }

  end_press()
}

// Aiming only shows a square, as a mouse does by pointing.
fn act_or_aim(point: Point) {
  acts_now = match @tool.gesture {
    :drag => true
    :aim_then_drag => @cursor == spot_under(point)
    :click => false
  }

  if not acts_now { return pointer_over(point) }
  @cursor = spot_under(point)
  @press = :dragging(point)
  use_tool_or_explain()
}

// Returns false for a key that means nothing here. Only the arrows act again while they're held.
pub fn hear_key(key: Str, is_repeat: Bool) -> Bool {
  match key {
    "ArrowLeft" => step(-1, 0)
    "ArrowRight" => step(1, 0)
    "ArrowUp" => step(0, -1)
    "ArrowDown" => step(0, 1)
    "Enter" | " " if is_repeat => {}
    "Enter" | " " => if @cursor is none { @cursor = middle } else { use_tool_or_explain() }
    else => return false
  }

  true
}

fn step(across: Int, down: Int) {
  @cursor = if @cursor is some(here) {
    spot_at(here.column + across, here.row + down) else here
  } else {
    middle
  }
}

fn use_tool_or_explain() {
  if session.is_summer { return }
  spot = @cursor else return
  if @chosen?.spot == spot { return drop_choice() }
  if @objection is some(refusal) { return explain(refusal) }
  match @job {
    :meet_residents => meet_residents(spot)
    :play(_) => play_if_allowed()
    :choose_thing => @choice = choice_at(spot)
  }
}

// Only a toast with a button says when it has gone, which may be early or late.
action explain(refusal: Refusal) {
  overlap if running

  if not @refusals_showing.add(refusal) { return }
  _ = await toasts.show_with_button(refusal.message, "OK", kind: :warning, duration: 3s)
  @refusals_showing.swap_remove(refusal)
}

fn meet_residents(spot: Spot) {
  pair = session.game.colony.nests.get(spot) else return
  leave_island()
  screen.look_up(pair.female)
}

fn play_if_allowed() {
  if @job is :play(play) and @cursor is some(spot) and not @is_refused {
    session.play(play, spot)
    drop_choice()
  }
}
