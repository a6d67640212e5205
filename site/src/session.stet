// The game that's being played, which is saved in the browser after every move.
import storage
import ./rules/game { Game, Move }
import ./rules/habitat { Boats }
import ./rules/island { Spot }

var first_seed = new_seed()

live saved = storage.slot("puffins", Game(@first_seed))

pub live game = @saved.value

fn new_seed() -> u32 { u32(Random.below(1_000_000_000)) }

// A move that the rules refuse changes nothing.
pub fn play(move: Move, spot: Spot) {
  @saved.change(it => it.play(move, spot) catch _ {})
}

pub fn set_boats(boats: Boats) { @saved.change(it => it.set_boats(boats)) }

pub fn run_summer() { @saved.change(it => it.run_summer()) }
