// The game that's being played, which is saved in the browser after every play.
import browser
import storage
import widgets/dialog
import ./rules/game { Game, Play }
import ./rules/habitat { Boats }
import ./rules/island { Spot }
import ./screen
import ./timeline

var first_seed = new_seed()

live saved = storage.slot("puffins", Game(@first_seed), on.outside_change: end_show())

// A summer is decided and saved at once, and only then shown. Until the show is over, the page goes
// on describing the spring before it, so as not to spoil the ending.
var last_spring: Game? = none
pub var progress = 0.0

pub live is_save_unreadable = @saved.is_unreadable
pub live latest = @saved.value
pub live game = @last_spring else @latest
pub live is_summer = @last_spring is not none

// The seed of the game whose ending has been read, since another tab may start a new one.
var ending_seen: u32? = none

pub live shows_ending = @ending_seen != @game.seed and @game.year_won() == @game.year() - 1

pub fn close_ending() { @ending_seen = @game.seed }

fn new_seed() -> u32 { u32(Random.below(1_000_000_000)) }

type Step = play(Play, Spot) | set_boats(Boats) | run_summer

// A play that the rules refuse changes nothing.
fn take_step(edit state: Game, step: Step) {
  claim state.carries_on_from(old state)

  // It's the step that was asked for, taken once.
  claim state.year() == old state.year() + if step == :run_summer { 1 } else { 0 }
  claim state.boats == if step is :set_boats(boats) { boats } else { old state.boats }
  claim Game.play.calls.size == if step is :play(_, _) { 1 } else { 0 }
  claim before Game.play(_, play, spot) { step == :play(play, spot) }

  match step {
    :play(play, spot) => state.play(play, spot) catch _ {}
    :set_boats(boats) => state.set_boats(boats)
    :run_summer => state.run_summer()
  }
}

fn save_step(step: Step) { @saved.change(it => take_step(edit it, step)) }

pub fn play(play: Play, spot: Spot) {
  if not @is_summer { save_step(:play(play, spot)) }
}

pub fn take_in_decoys() {
  for spot in @game.grounds.all(:decoy) { play(:take_away, spot) }
}

pub fn set_boats(boats: Boats) {
  if not @is_summer { save_step(:set_boats(boats)) }
}

pub fn run_summer() {
  if @is_summer { return }
  if not prefers_stillness() { @last_spring = @latest }
  save_step(:run_summer)
  @progress = @latest.summers.last().map(timeline.opening) else 0.0
}

pub action ask_to_start_over() {
  skip if running

  detail = "This island, its birds and its logbook will be gone for good."
  if await dialog.confirm(
    "Start a new island?",
    detail,
    accept: "Start again",
    is_destructive: true,
  ) {
    start_over()
  }
}

pub fn start_over() {
  end_show()
  @saved.set(Game(new_seed()))
  screen.reset()
}

pub fn end_show() { @last_spring = none }

pub fn prefers_stillness() -> Bool {
  window.match_media("(prefers-reduced-motion: reduce)").matches
}

task show_summer {
  run while @is_summer

  // On a phone, the button that starts a summer is a long way below the island.
  Window.scroll_into_view("island")
  length = @latest.summers.last().map(timeline.seconds) else 1.0
  var last_frame = await Window.next_frame()
  while @progress < 1.0 {
    now = await Window.next_frame()

    // A hidden tab gets no frames, and shouldn't miss the show for that.
    @progress += min(now - last_frame, 250.0) / 1000.0 / length
    last_frame = now
  }

  end_show()
}
