// A whole game, and the moves that the warden can make in it.
import json { Json }
import ./colony { Colony }
import ./funding { Dollars }
import ./grounds { Grounds, Kind, Refusal }
import ./habitat { Boats, Habitat }
import ./island { Spot }

pub const chick_price = 60
pub const chicks_a_year = 10

pub type Move = build(Kind) | relocate_chick | take_away

pub type Game {
  pub readonly seed: u32,
  pub readonly colony: Colony,
  pub readonly grounds: Grounds,
  // The burrows that hold this year's relocated chicks, which are banded only if they fledge.
  pub readonly fostered: Set<Spot>,
  pub readonly fund: Dollars,
  pub readonly boats: Boats,
}
  // Every pair and every relocated chick has a burrow, and they never share one.
  claim every spot, _ in @colony.nests { @grounds.holds(spot, :burrow) }
  claim every spot in @fostered {
    @grounds.holds(spot, :burrow) and not @colony.nests.has(spot)
  }
  claim @fostered.size <= chicks_a_year

pub Game is Json

pub fn Game.new(seed: u32) -> Game {
  Game {
    seed,
    colony: Colony(),
    grounds: Grounds(),
    fostered: Set(),
    fund: funding.starting_fund,
    boats: :cautious,
  }
}

pub fn Game.year(self) -> colony.Year { @colony.year }
pub fn Game.habitat(self) -> Habitat { Habitat(@grounds, @colony.nests, @boats) }
pub fn Game.set_boats(edit self, boats: Boats) { @boats = boats }

// What a move takes from the fund. It's negative for a refund.
pub fn Game.cost(self, move: Move, spot: Spot) -> Int {
  match move {
    :build(kind) => kind.price
    :relocate_chick => chick_price
    :take_away => -@refund(spot)
  }
}

// Anything that was bought this spring can go back for its full price.
fn Game.refund(self, spot: Spot) -> Int {
  if @fostered.has(spot) { return chick_price }
  fixture = @grounds.fixtures.get(spot) else return 0
  if fixture.built == @year() { fixture.kind.price } else { 0 }
}

pub fn Game.objection(self, move: Move, spot: Spot) -> Refusal? {
  objection = match move {
    :build(kind) => @grounds.objection_to_adding(kind, spot)
    :relocate_chick => @objection_to_chick(spot)
    :take_away if @colony.nests.has(spot) => some(Refusal.occupied)
    :take_away if @fostered.has(spot) => none
    :take_away => @grounds.objection_to_removing(spot)
  }

  if objection is none and @cost(move, spot) > @fund { :too_dear } else { objection }
}

fn Game.objection_to_chick(self, spot: Spot) -> Refusal? {
  if not @grounds.holds(spot, :burrow) { return :no_burrow }
  if @colony.nests.has(spot) or @fostered.has(spot) { return :occupied }
  if @fostered.size >= chicks_a_year { return :no_permit }
  none
}

pub fn Game.play(edit self, move: Move, spot: Spot) {
  claim fails == (old @objection(move, spot) is not none)
  claim if fails { identical(self, old self) } else { @fund == old @fund - old @cost(move, spot) }
  claim if old @cost(move, spot) > old @fund { fails }
  claim identical(@colony, old @colony)

  if @objection(move, spot) is some(refusal) { fail refusal }
  price = @cost(move, spot)
  match move {
    :build(kind) => @grounds.add(kind, spot, @colony.year)
    :relocate_chick => _ = @fostered.add(spot)
    :take_away if @fostered.has(spot) => _ = @fostered.swap_remove(spot)
    :take_away => @grounds.remove(spot)
  }

  @fund -= price
}
