// A whole game, and the plays that the warden can make in it.
import json { Json }
import random { Rng }
import ./colony { Band, Bird, Colony, Pair, first_year }
import ./funding { Dollars }
import ./grounds { Grounds, Kind }
import ./habitat { Boats, Habitat }
import ./homes
import ./island { Spot }
import ./refusal { Refusal }
import ./season { Brood, Outlook }
import ./storm { Storm, Threat, Wind }
import ./summer { Census, Milestone, Summer }
import ./wreckage

part game/summer_rules, game/summer_facts

pub const chick_price = 80
pub const chicks_a_year = 10
pub const carrying_price = 10

// What the warden can do to a square in spring. Only `carry_from` is the Move tool's.
pub type Play = build(Kind) | relocate_chick | take_away | carry_from(Spot)

pub type Game {
  pub readonly seed: u32,
  pub readonly colony: Colony,
  pub readonly grounds: Grounds,
  // The burrows that hold this year's relocated chicks, which are banded only if they fledge.
  pub readonly fostered: Set<Spot>,
  pub readonly fund: Dollars,
  pub readonly boats: Boats,
  pub readonly summers: List<Summer>,
  // The year of the next storm. A save from before there were storms has none until its next
  // summer.
  storm_year: colony.Year? = none,
}
  // Every pair and every relocated chick has a burrow, and they never share one.
  claim every spot, _ in @colony.nests { @grounds.holds(spot, :burrow) }
  claim every spot in @fostered {
    @grounds.holds(spot, :burrow) and not @colony.nests.has(spot)
  }
  claim @fostered.size <= chicks_a_year
  // The logbook has a report for every year so far, in order, so neighbors in it are summers in a
  // row.
  claim @summers.size == @colony.year - first_year
  claim every i, past in @summers { past.year - first_year == i }
  // No storm is left behind in the past.
  claim if @storm_year is some(year) { year >= @colony.year }
  // Only a summer changes the birds, the logbook or the next storm, so its claims below cover the
  // whole game.
  claim every method except [run_summer] {
    identical(@colony, old @colony)
      and identical(@summers, old @summers)
      and @storm_year == old @storm_year
  }
  claim every method { @carries_on_from(old self) }

pub Game is Json

// It's the same island, and nothing that's written in its register or its logbook has been undone.
pub spec fn Game.carries_on_from(self, earlier: Game) -> Bool {
  @seed == earlier.seed
    and @colony.year >= earlier.colony.year
    and colony.keeps_bands(earlier.colony.birds, @colony.birds)
    and colony.keeps_histories(earlier.colony.birds, @colony.birds)
    and @summers.size >= earlier.summers.size
    and identical(@summers[..earlier.summers.size], earlier.summers[..])
}

pub fn Game.new(seed: u32) -> Game {
  claim result.year() == 1973 and result.next_storm_year() == 1983

  Game {
    seed,
    colony: Colony(),
    grounds: Grounds(),
    fostered: Set(),
    fund: funding.starting_fund,
    boats: :cautious,
    summers: [],
    storm_year: storm.first_storm,
  }
}

pub fn Game.year(self) -> colony.Year { @colony.year }
pub fn Game.habitat(self) -> Habitat { Habitat(@grounds, @colony.nests, @boats) }

pub fn Game.set_boats(edit self, boats: Boats) {
  claim identical(self, Game { ..old self, boats })

  @boats = boats
}

// What a play takes from the fund. It's negative for a refund.
pub fn Game.cost(self, play: Play, spot: Spot) -> Int {
  match play {
    :build(kind) => kind.price
    :relocate_chick => chick_price
    :take_away => -@refund(spot)
    :carry_from(_) => carrying_price
  }
}

// Anything that was bought this spring can go back for its full price.
fn Game.refund(self, spot: Spot) -> Int {
  if @fostered.has(spot) { return chick_price }
  fixture = @grounds.fixtures.get(spot) else return 0
  if fixture.built == @year() { fixture.kind.price } else { 0 }
}

// What the rules allow, if there's money for it.
spec fn Game.allows(self, play: Play, spot: Spot) -> Bool {
  has_pair = @colony.nests.has(spot)
  match play {
    :build(kind) => @grounds.has_room_for(kind, spot)
    :relocate_chick => @grounds.holds(spot, :burrow)
      and not has_pair
      and not @fostered.has(spot)
      and @fostered.size < 10
    :take_away => not has_pair and (@fostered.has(spot) or @grounds.can_spare(spot))
    :carry_from(from) => not @colony.nests.has(from) and @grounds.can_carry(from, spot)
  }
}

// What the warden would get back by taking away all of this spring's purchases on a square.
spec fn Game.refundable(self, spot: Spot) -> Int {
  fixture = @grounds.fixtures.get(spot) else return 0
  (if fixture.built == @colony.year { fixture.kind.price } else { 0 })
    + (if @fostered.has(spot) { chick_price } else { 0 })
}

pub fn Game.objection(self, play: Play, spot: Spot) -> Refusal? {
  claim (result is none) == (@allows(play, spot) and @cost(play, spot) <= @fund)

  objection = match play {
    :build(kind) => @grounds.objection_to_adding(kind, spot)
    :relocate_chick => @objection_to_chick(spot)
    :take_away if @colony.nests.has(spot) => some(Refusal.occupied)
    :take_away if @fostered.has(spot) => none
    :take_away => @grounds.objection_to_taking_away(spot)
    :carry_from(from) =>
      @objection_to_carrying_from(from) else @grounds.objection_to_carrying(from, spot)
  }

  if objection is none and @cost(play, spot) > @fund { :too_dear } else { objection }
}

fn Game.objection_to_chick(self, spot: Spot) -> Refusal? {
  if not @grounds.holds(spot, :burrow) { return :no_burrow }
  if @colony.nests.has(spot) or @fostered.has(spot) { return :occupied }
  if @fostered.size >= chicks_a_year { return :no_permit }
  none
}

// Why the thing on a square can't be carried anywhere. Only a pair can choose where it nests.
pub fn Game.objection_to_carrying_from(self, spot: Spot) -> Refusal? {
  if not @grounds.fixtures.has(spot) { return :nothing_to_move }
  if @colony.nests.has(spot) { return :pair_at_home }
  none
}

pub fn Game.play(edit self, play: Play, spot: Spot) {
  claim fails == (old @objection(play, spot) is not none)
  claim if fails { identical(self, old self) } else { @fund == old @fund - old @cost(play, spot) }
  claim if old @cost(play, spot) > old @fund { fails }

  // It does what was paid for. Taking away takes a burrow's chick first, and leaves the burrow.
  claim if succeeds {
    match play {
      :build(kind) => @grounds.holds(spot, kind) and identical(@fostered, old @fostered)
      :relocate_chick => @fostered.has(spot) and identical(@grounds, old @grounds)
      :take_away if old @fostered.has(spot) =>
        not @fostered.has(spot) and identical(@grounds, old @grounds)
      :take_away => not @grounds.fixtures.has(spot) and identical(@fostered, old @fostered)
      :carry_from(from) => @grounds.has_carried(from, spot, old @grounds)
        and @fostered.has(spot) == old @fostered.has(from)
        and not @fostered.has(from)
    }
  }

  // It does nothing else.
  claim identical(self, Game { ..old self, grounds: @grounds, fostered: @fostered, fund: @fund })
  claim match play {
    :build(_) | :relocate_chick => @grounds.differs_only_at(spot, old @grounds)
    // These two may also join the boardwalk up afresh. `has_carried`, above, covers the second.
    :take_away => @grounds.keeps_all_but(spot, old @grounds)
    :carry_from(_) => true
  }

  claim every other: Spot {
    other == spot or play == :carry_from(other) or @fostered.has(other) == old @fostered.has(other)
  }

  // Buying things and taking them back can neither make money nor lose it.
  claim play is :carry_from(_) or @fund + @refundable(spot) == old @fund + old @refundable(spot)

  // Carrying a thing costs $10, which its refund doesn't include.
  claim if succeeds and play is :carry_from(from) {
    @fund == old @fund - 10 and @refundable(spot) == old @refundable(from)
  }

  if @objection(play, spot) is some(refusal) { fail refusal }
  price = @cost(play, spot)
  match play {
    :build(kind) => @grounds.add(kind, spot, @colony.year)
    :relocate_chick => _ = @fostered.add(spot)
    :take_away if @fostered.has(spot) => _ = @fostered.swap_remove(spot)
    :take_away => @grounds.take_away(spot)
    :carry_from(from) => {
      @grounds.carry(from, spot)
      if @fostered.swap_remove(from) { _ = @fostered.add(spot) }
    }
  }

  @fund -= price
}

// The seed and the year decide all of a year's luck, so reloading the page doesn't change it.
fn Game.luck(self, purpose: Int) -> Rng { random.stream(@seed, @year() * 2 + purpose) }

pub fn Game.outlook(self) -> Outlook {
  if @summers.is_empty() { return :fair }
  var rng = @luck(0)
  outlooks: List<Outlook> = [:fair, :fair] + Outlook.all
  outlooks[rng.below(outlooks.size)]
}

fn Game.next_storm_year(self) -> colony.Year {
  @storm_year else max(storm.first_storm, @year() + 1)
}

// The storm that's announced, which is this summer's or the next's.
pub fn Game.warning(self) -> Storm? {
  year = @next_storm_year()
  if year <= @year() + 1 { Storm(@seed, year) } else { none }
}

// The wind of the storm that will strike when summer comes, if one will.
pub fn Game.wind(self) -> Wind? {
  claim every wind: Wind {
    (result == wind) == (@warning() == Storm { year: @year(), wind })
  }

  // An old save doesn't open in a storm's own spring.
  claim if @storm_year is none { result is none }

  coming = try @warning()
  if coming.year == @year() { coming.wind } else { none }
}

// What the page marks. It's the same in the spring before a storm as in the storm's own.
pub fn Game.announced_threat(self) -> Threat {
  claim every spot: Spot {
    result.victims.has(spot)
      == (@warning() is some(coming) and coming.wind.would_wreck(spot, @grounds))
  }

  coming = @warning() else return Threat {}
  coming.wind.threat(@grounds)
}

// What the page's forecasts allow for. It's empty except in a storm's own spring.
pub fn Game.threat_this_summer(self) -> Threat {
  claim every spot: Spot {
    result.victims.has(spot) == (@wind() is not none and @announced_threat().victims.has(spot))
  }

  wind = @wind() else return Threat {}
  wind.threat(@grounds)
}

// The burrows whose relocated chicks this summer's storm will take. They'll have gone before next
// year's.
pub fn Game.doomed_chicks(self) -> List<Spot> {
  @threat_this_summer().victims.filter(spot => @fostered.has(spot))
}

// The burrows of all the other relocated chicks.
fn Game.spared_chicks(self) -> Set<Spot> {
  claim result.size <= @fostered.size
  claim every spot: Spot {
    result.has(spot) == (@fostered.has(spot) and not @threat_this_summer().victims.has(spot))
  }

  doomed = @doomed_chicks()
  @fostered.filter(spot => not doomed.has(spot))
}

pub fn Game.census(self) -> Census {
  natives = @colony.birds.count(bird => bird.status is :nesting(_) and bird.parents is not none)
  Census { pairs: @colony.nests.size, natives, decoys: @grounds.count(:decoy) }
}

pub fn Game.has_reached(self, milestone: Milestone) -> Bool {
  @summers.any(past => past.milestones.has(milestone))
}

pub fn Game.year_won(self) -> Int? {
  claim result == summer.winning_summer(@summers).map(position => first_year + position)

  @summers[try summer.winning_summer(@summers)].year
}

// Plays out the year, and leaves the game at the next spring. Each rule that it claims is spelled
// out in game/summer_rules.stet.
pub fn Game.run_summer(edit self) {
  spec spring = old self

  // The logbook
  claim @adds_one_year_and_one_report(spring)
  claim @census_is_true()

  // Storms
  claim @storm_comes_as_announced(spring)
  claim @wrecks_just_what_was_marked(spring)
  claim @takes_just_the_doomed_chicks(spring)
  claim @names_the_pairs_driven_out(spring)

  // Birds
  claim @names_who_came_and_went(spring)
  claim @none_lands_on_an_empty_island(spring)

  // Burrows
  claim @new_pairs_take_the_best_burrows(spring)
  claim @other_pairs_keep_their_burrows(spring)
  claim @leaving_is_judged_once(spring)

  // Broods
  claim @each_pair_has_one_brood(spring)
  claim @fates_follow_the_risks(spring)
  claim @bands_just_the_fledglings(spring)
  claim @a_burrow_fledges_at_most_one_chick(spring)

  // Money
  claim @milestones_are_paid_once(spring)
  claim @fund_gains_what_is_reported(spring)

  (year, outlook, wind, storm_due) = (@year(), @outlook(), @wind(), @next_storm_year())
  spared = @spared_chicks()
  var rng = @luck(1)

  // The winter takes some birds, and then any storm strikes.
  lost = season.pass_winter(edit @colony, edit rng)
  prove all_have_burrows(@colony.nests, @fostered, @grounds)
  damage = if wind is some(blowing) {
    some(wreckage.strike(blowing, edit @grounds, edit @colony, @fostered))
  } else {
    none
  }

  driven_out = damage?.driven_out.values() else []
  @fostered = spared
  prove are_survivors(@colony.nests, spring, lost)
  prove all_have_burrows(@colony.nests, @fostered, @grounds)
  proof survivor_is_seen(@colony.nests, spring, lost, @grounds)

  // The young birds come home, and pairs choose their burrows.
  returned = season.call_home(edit @colony, @grounds.count(:decoy), edit rng)
  given_up = season.give_up_hope(edit @colony)
  housing = homes.find_homes(edit @colony, @grounds, @boats, @fostered, driven_out)
  prove all_have_burrows(@colony.nests, @fostered, @grounds)

  // They raise their chicks, while the visitors watch.
  laying = season.laying_pairs(@colony.nests, driven_out)
  broods = season.raise_broods(laying, @fostered, @habitat(), outlook, edit rng)
  visitors = funding.visitors(@habitat(), outlook)
  prove are_broods_of(broods, @colony.nests, @fostered, driven_out)

  // The summer is written up.
  var report = Summer {
    year,
    outlook,
    lost,
    returned,
    given_up,
    abandoned: housing.abandoned,
    settled: housing.settled,
    homeless: housing.homeless,
    broods,
    census: @census(),
    visitors,
    donations: visitors * funding.gift_per_visitor,
    grant: funding.grant(year),
    storm: damage,
  }

  report.milestones = Milestone.all.filter(goal => report.reaches(goal) and not @has_reached(goal))

  // The fledglings are banded, the money comes in, and it's spring again.
  chicks = season.fledglings(broods, edit rng)
  @storm_year = if wind is none { storm_due } else { storm.year_after(@seed, year) }
  prove every spot, chick in chicks {
    if chick.parents is some(pair) { @colony.nests.get(spot) == pair }
  }

  prove report.census.natives == native_nesters(@colony.birds)
  @colony.end_year(chicks)
  prove report.census.natives == native_nesters(@colony.birds)
  @fostered = Set()
  @fund += report.income()
  @summers.push(report)
}
