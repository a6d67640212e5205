// A slow, plain summer, written from the Guide, to compare the real one with. It covers what the
// claims leave out: every chance, score and sum. It rolls its dice in the same order as the game
// does, but must never call the game's rules, or one slip would change both.
import random { Rng }
import ./colony { Band, Bird, Pair, Sex }
import ./game { Game, Play }
import ./grounds { Kind }
import ./habitat { Boats, Rating }
import ./helpers { at }
import ./island { Spot, spots }
import ./season { Brood, Fate, Outlook }
import ./storm { Wind }
import ./summer { Census, Milestone, Summer }
import ./warden
import ./wreckage { Wreckage }

type Model {
  year: Int,
  birds: List<Bird>,
  nests: Map<Spot, Pair>,
  things: Map<Spot, Kind>,
  fostered: Set<Spot>,
  boats: Boats,
  dice: Rng,
}

fn Model.new(spring: Game) -> Model {
  Model {
    year: spring.colony.year,
    birds: spring.colony.birds,
    nests: spring.colony.nests,
    things: Map.of(
      spring.grounds.fixtures.keys(),
      spot => (spot, spring.grounds.fixtures[spot].kind),
    ),
    fostered: spring.fostered,
    boats: spring.boats,
    dice: random.stream(spring.seed, spring.colony.year * 2 + 1),
  }
}

fn apart(a: Spot, b: Spot) -> Int {
  [a.column - b.column, b.column - a.column, a.row - b.row, b.row - a.row].max() else 0
}

fn Model.rolls_under(edit self, percent: Int) -> Bool { @dice.below(100) < percent }

fn Model.has_near(self, kind: Kind, spot: Spot, reach: Int) -> Bool {
  @things.any((other, thing) => thing == kind and apart(spot, other) <= reach)
}

const jetty = at("B8")
const roosts = [at("G1"), at("N2"), at("N9")]

fn Model.is_near_people(self, spot: Spot, reach: Int) -> Bool {
  apart(spot, jetty) <= reach or @has_near(:boardwalk, spot, reach)
}

fn Model.rate(self, spot: Spot) -> Rating {
  var company = 0, safety = 6, disturbance = 0
  for other, thing in @things {
    if thing != :decoy and not @nests.has(other) { continue }
    if apart(spot, other) == 1 { company += 2 }
    if apart(spot, other) == 2 { company += 1 }
  }

  for roost in roosts { safety = min(safety, apart(spot, roost)) }
  if spot.terrain() == :boulders { safety += 2 }
  if @has_near(:scarecrow, spot, 2) { safety += 3 }
  if @things.any((other, thing) => thing == :wall and apart(spot, other) == 1) { safety -= 2 }

  for (boats, reach, noise) in [
    (Boats.cautious, 2, 2),
    (Boats.cautious, 1, 4),
    (Boats.busy, 99, 1),
    (Boats.busy, 3, 3),
    (Boats.busy, 2, 5),
    (Boats.busy, 1, 8),
  ] {
    if @boats == boats and @is_near_people(spot, reach) { disturbance = noise }
  }

  if @has_near(:scarecrow, spot, 1) { disturbance += 2 }
  Rating {
    company: min(company, 10),
    safety: max(min(safety, 10), 0),
    disturbance: min(disturbance, 10),
  }
}

// A burrow with no company has no appeal at all.
fn Model.appeal(self, spot: Spot) -> Int {
  Rating { company, safety, disturbance } = @rate(spot)
  if company == 0 { 0 } else { Int(company) + safety - disturbance }
}

fn Model.vacate(edit self, spot: Spot) {
  pair = @nests.swap_remove(spot) else panic("nobody lives there")
  for band in [pair.female, pair.male] { @birds[band - 1].status = :loafing }
}

fn Model.winter(edit self) -> List<Band> {
  var lost = List<Band>()
  for bird in copy @birds {
    if bird.status is :at_sea | :gone(_) { continue }
    var risk = 4
    if bird.status == :loafing { risk = 20 }
    if bird.fledged + 25 <= @year { risk = 30 }
    if @rolls_under(risk) { lost.push(bird.band) }
  }

  for band in lost {
    if @birds[band - 1].status is :nesting(spot) { @vacate(spot) }
    @birds[band - 1].status = :gone(@year)
  }

  lost
}

// Which line of squares along the wind this one is in, and how many squares are upwind of it.
fn bearings(spot: Spot, wind: Wind) -> (Int, Int) {
  match wind {
    :north => (spot.column, spot.row)
    :south => (spot.column, 9 - spot.row)
    :west => (spot.row, spot.column)
    :east => (spot.row, 15 - spot.column)
  }
}

fn Model.storm(edit self, wind: Wind) -> Wreckage {
  var damage = Wreckage { wind, wrecked: Map(), driven_out: Map(), chicks_lost: [] }
  walls = @things.keys().filter(spot => @things[spot] == :wall).map(spot => bearings(spot, wind))
  for spot in spots {
    thing = @things.get(spot) else continue
    (line, depth) = bearings(spot, wind)
    if depth >= (if wind is :north | :south { 5 } else { 8 }) { continue }
    if thing is :boardwalk | :wall or spot.terrain() == :boulders { continue }
    if [1, 2, 3].any(gap => walls.has((line, depth - gap))) { continue }

    damage.wrecked[spot] = thing
    _ = @things.swap_remove(spot)
    if @fostered.has(spot) { damage.chicks_lost.push(spot) }
    if @nests.has(spot) {
      damage.driven_out[spot] = @nests[spot]
      @vacate(spot)
    }
  }

  @fostered = @fostered.filter(spot => @things.has(spot))
  damage
}

// Returns the birds that came home, and those that were given up.
fn Model.homecoming(edit self) -> (List<Band>, List<Band>) {
  puffins = @nests.size + @things.values().count(thing => thing == :decoy)
  chance = if puffins == 0 { 0 } else { 30 + 3 * min(puffins, 12) }
  var home = List<Band>(), given_up = List<Band>()
  for i, bird in copy @birds {
    age = @year - bird.fledged
    if bird.status != :at_sea or age < 5 { continue }
    if @rolls_under(if age == 5 { chance } else { chance / 2 }) {
      @birds[i] = Bird { ..bird, returned: @year, status: :loafing }
      home.push(bird.band)
    } else if age == 7 {
      @birds[i].status = :gone(@year)
      given_up.push(bird.band)
    }
  }

  (home, given_up)
}

// A bird and its parents. Two birds are close kin if these overlap.
fn household(bird: Bird) -> List<Band> {
  pair = bird.parents else return [bird.band]
  [bird.band, pair.female, pair.male]
}

fn Model.add_new_pairs(self, edit pairs: List<Pair>) {
  singles = @birds.filter(bird => bird.status == :loafing)
  for female in singles.filter(bird => bird.sex == :female) {
    for male in singles.filter(bird => bird.sex == :male) {
      is_taken = pairs.any(pair => pair.female == female.band or pair.male == male.band)
      is_kin = household(female).any(band => household(male).has(band))
      if not is_taken and not is_kin { pairs.push(Pair { female: female.band, male: male.band }) }
    }
  }
}

// Of two burrows that are as good, the pair takes the first in reading order.
fn Model.house(edit self, pair: Pair) -> Spot? {
  var best: Spot? = none, to_beat = 7
  for spot in spots {
    if @things.get(spot) != :burrow or @nests.has(spot) or @fostered.has(spot) { continue }
    if @appeal(spot) > to_beat { (best, to_beat) = (spot, @appeal(spot)) }
  }

  home = try best
  @nests[home] = pair
  for band in [pair.female, pair.male] { @birds[band - 1].status = :nesting(home) }
  home
}

fn Model.fate(edit self, spot: Spot, outlook: Outlook) -> Fate {
  rating = @rate(spot)
  var gulls = 40 - 4 * rating.safety, hunger = 8
  if outlook == :gulls { gulls *= 2 }
  if outlook == :lean { hunger = 40 }
  if outlook == :rich or @fostered.has(spot) { hunger = 0 }

  if @rolls_under(7 * rating.disturbance) { return :deserted }
  if @rolls_under(gulls) { return :taken }
  if @rolls_under(hunger) { :starved } else { :fledged }
}

fn Model.visitors(self, outlook: Outlook) -> Int {
  stroll = 1 + @things.count((_, thing) => thing == :boardwalk)
  decoys = @things.count((spot, thing) => thing == :decoy and @is_near_people(spot, 3))
  views = @nests.keys().sum(spot => [1, 2, 3].count(reach => @is_near_people(spot, reach)))
  per_point = match @boats {
    :closed => 0
    :cautious => 2
    :busy => 4
  }

  halves = match outlook {
    :fog => 1
    :press => 4
    else => 2
  }

  (4 + min(stroll, 10) + min(decoys, 6) + 3 * views) * per_point * halves / 2
}

fn Model.summer(edit self, outlook: Outlook, wind: Wind?) -> Summer {
  lost = @winter()
  damage = wind.map(blowing => @storm(blowing))
  driven_out = damage?.driven_out.values() else []
  (returned, given_up) = @homecoming()
  abandoned = @nests.keys().filter(spot => @appeal(spot) < 5)
  var seekers = driven_out + abandoned.map(spot => @nests[spot]), settled = List<Spot>()
  for spot in abandoned { @vacate(spot) }
  @add_new_pairs(edit seekers)
  for pair in seekers {
    if @house(pair) is some(spot) { settled.push(spot) }
  }

  var broods = Map<Spot, Brood>()
  for spot in copy @fostered {
    broods[spot] = Brood { parents: none, fate: @fate(spot, outlook) }
  }

  for spot, pair in copy @nests {
    if driven_out.has(pair) { continue }
    broods[spot] = Brood { parents: pair, fate: @fate(spot, outlook) }
  }

  var sexes = if @rolls_under(50) { [Sex.female, Sex.male] } else { [Sex.male, Sex.female] }
  for birthplace, brood in broods {
    if brood.fate != :fledged { continue }
    @birds.push(Bird {
      band: @birds.size + 1,
      sex: sexes[0],
      parents: brood.parents,
      birthplace,
      fledged: @year,
    })

    sexes.reverse()
  }

  nesters = @nests.values().flat_map(pair => [pair.female, pair.male])
  Summer {
    year: @year,
    outlook,
    lost,
    returned,
    given_up,
    abandoned,
    settled,
    homeless: seekers.size - settled.size,
    broods,
    census: Census {
      pairs: @nests.size,
      natives: nesters.count(band => @birds[band - 1].parents is not none),
      decoys: @things.values().count(thing => thing == :decoy),
    },
    visitors: @visitors(outlook),
    donations: 4 * @visitors(outlook),
    grant: if @year < 1977 { 500 } else if @year < 1981 { 300 } else { 100 },
    storm: damage,
  }
}

// Each milestone that these summers have reached, with its award.
fn reached(summers: [Summer]) -> List<(Milestone, Int)> {
  has_chick = summers.any(
    past => past.broods.values().any(brood => brood.fate == :fledged and brood.parents is not none)
  )
  [
    (summers.any(past => past.returned.size >= 1), Milestone.first_return, 300),
    (has_chick, Milestone.first_chick, 300),
    (summers.any(past => past.census.pairs > 9), Milestone.ten_pairs, 400),
    (summers.any(past => past.census.natives >= 1), Milestone.first_native, 400),
  ]
    .filter(row => row.0)
    .map(row => (row.1, row.2))
}

fn run_both(edit state: Game) -> Summer {
  spring = copy state
  var model = Model(spring)
  land = spring.habitat()
  for spot in spots { expect land.rate(spot) == model.rate(spot) }

  wind = if spring.warning() is some(coming) and coming.year == model.year {
    some(coming.wind)
  } else {
    none
  }

  var report = model.summer(spring.outlook(), wind)
  earned = reached(spring.summers + [report]).filter(goal => not reached(spring.summers).has(goal))
  report.milestones = earned.map(goal => goal.0)

  state.run_summer()
  expect state.summers.last() == report
  expect state.colony.birds == model.birds and state.colony.nests == model.nests
  expect spots.all(spot => state.grounds.fixtures.get(spot)?.kind == model.things.get(spot))
  if report.storm is some(damage) {
    expect damage.wrecked.keys() == spring.announced_threat().victims
  }

  expect state.fund == spring.fund + report.grant + report.donations + earned.sum(goal => goal.1)
  report
}

type Whim =
  | act(Play, Spot)
  | sail(Boats)
  | plan_well
  | take_in_decoys
  | wall(Spot)
  | fill_burrows
  | carry(thing: u8, to: Spot)

test "any spring leads to the summer that the model has" (seed: u8, years: [[Whim; 4]; 5]) {
  set_time_limit(120s)
  indulge(warden.played(seed, 4 + seed % 8), years)
}

test "so does any spring in the years of storms" (seed: u8, years: [[Whim; 4]; 3]) {
  set_time_limit(120s)
  indulge(warden.played(seed, 10), years)
}

fn indulge(take state: Game, years: [[Whim; 4]]) {
  for whims in years {
    for whim in whims {
      match whim {
        :act(play, spot) => state.play(play, spot) catch _ {}
        :sail(boats) => state.set_boats(boats)
        :plan_well => warden.prepare(edit state)
        :take_in_decoys => for spot in state.grounds.all(:decoy) { state.play(:take_away, spot) }
        :wall(spot) => state.play(:build(:wall), spot) catch _ {}
        :carry(thing, to) => {
          things = state.grounds.fixtures.keys()
          state.play(:carry_from(things[thing % things.size]), to) catch _ {}
        }
        :fill_burrows => for spot in state.grounds.all(:burrow) {
          state.play(:relocate_chick, spot) catch _ {}
        }
      }
    }

    _ = run_both(edit state)
  }
}

// Generated games are short and small, so this one has crowds, old birds and every kind of year.
test "a long, unsettled game agrees with the model every year" {
  set_time_limit(120s)
  var state = Game(each(1, 2))
  for age in 0..36 {
    // Every so often, busy boats and a boardwalk into the colony put many pairs out at once.
    state.set_boats(if age < 12 { :cautious } else { Boats.all[age % 3] })
    if age == 14 {
      for name in "D5 E5 E4 F4 G4 G3 H3 I3".words() {
        state.play(:build(:boardwalk), at(name)) catch _ {}
      }
    }

    warden.prepare(edit state)
    _ = run_both(edit state)
  }

  log = state.summers
  expect Outlook.all.all(
    outlook => log.any(past => past.outlook == outlook and past.census.pairs > 5)
  )
  expect log.any(past => past.settled.size > 8)
  expect log.any(past => past.abandoned.size > 1) and log.any(past => past.homeless > 0)
  expect log.any(past => past.census.pairs > past.eggs() + 1)
}
