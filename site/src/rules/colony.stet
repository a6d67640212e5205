// The register of banded birds, and who nests where. Every change to a bird goes through this file,
// so the claims on Colony hold whatever the rest of the game does.
import json { Json }
import ./island { Spot }

pub const first_year = 1973
pub const years_at_sea = 5

pub type Year = Int where first_year <= it
pub type Band = Int where 1 <= it
pub type Sex = female | male

pub data Pair { female: Band, male: Band }

pub type Status =
  | at_sea
  | loafing  // It's ashore, but has no mate or no burrow.
  | nesting(Spot)
  | gone(Year)

// A chick that's ready to fledge. One that was relocated has no parents in the register.
pub data Chick { sex: Sex, parents: Pair? }

pub data Bird {
  band: Band,
  sex: Sex,
  parents: Pair?,
  birthplace: Spot,
  fledged: Year,
  returned: Year? = none,
  status: Status = :at_sea,
}

pub fn Bird.due(self) -> Int { @fledged + years_at_sea }
pub fn Bird.is_ashore(self) -> Bool { @status is :loafing | :nesting(_) }
pub fn Pair.has(self, band: Band) -> Bool { @female == band or @male == band }

pub type Colony {
  pub readonly year: Year,
  pub readonly birds: List<Bird>,
  pub readonly nests: Map<Spot, Pair>,
}
  // A band is its bird's line in the register, so no two birds share one.
  claim every i, bird in @birds { bird.band == i + 1 and bird.fledged < @year }
  // No bird returns before its time, and none is ashore without having returned.
  claim every bird in @birds {
    if bird.returned is some(year) {
      bird.fledged + 5 <= year <= @year
    } else {
      not bird.is_ashore()
    }
  }
  // A bird that has come home never goes back to being a youngster at sea.
  claim every bird in @birds {
    if bird.status == :at_sea { bird.returned is none }
  }
  // A burrow's pair is a female and a male who live there, and so nowhere else.
  claim every spot, pair in @nests {
    lives_at(@birds, pair.female, :female, spot) and lives_at(@birds, pair.male, :male, spot)
  }
  // No third bird lives in a burrow.
  claim every bird in @birds {
    if bird.status is :nesting(spot) { @nests.get(spot) is some(pair) and pair.has(bird.band) }
  }
  // Parents were banded before their chick, so a family tree has no loops.
  claim every bird in @birds {
    if bird.parents is some(pair) { pair.female < bird.band and pair.male < bird.band }
  }
  claim every method { keeps_bands(old @birds, @birds) }
  claim every method { keeps_histories(old @birds, @birds) }
  // Chicks are banded only as a year ends, so `end_year` has the last word on how many there are.
  claim every method except [end_year] { @year == old @year and @birds.size == old @birds.size }

pub Colony is Json

fn lives_at(birds: [Bird], band: Band, sex: Sex, spot: Spot) -> Bool {
  band <= birds.size and birds[band - 1].sex == sex and birds[band - 1].status == :nesting(spot)
}

// Every band that was issued is still on the same bird, even if that bird is gone.
pub spec fn keeps_bands(before: [Bird], after: [Bird]) -> Bool {
  before.size <= after.size and every i, bird in before {
    after[i] == Bird { ..bird, returned: after[i].returned, status: after[i].status }
  }
}

// A bird that's gone stays gone, as of the same year, and a year of return is never rewritten.
pub spec fn keeps_histories(before: [Bird], after: [Bird]) -> Bool {
  before.size <= after.size and every i, bird in before {
    (if bird.status is :gone(_) { after[i] == bird })
      and (if bird.returned is not none { after[i].returned == bird.returned })
  }
}

// It's still the same year, no band has been issued or moved, and no history rewritten.
pub spec fn same_register(before: Colony, after: Colony) -> Bool {
  after.year == before.year
    and after.birds.size == before.birds.size
    and keeps_bands(before.birds, after.birds)
    and keeps_histories(before.birds, after.birds)
}

// Nor has any pair taken a burrow, though some may have left one.
pub spec fn nobody_settled(before: Colony, after: Colony) -> Bool {
  same_register(before, after)
    and every spot, pair in after.nests { before.nests.get(spot) == pair }
}

// Nothing has happened to this bird, unless it has moved into a burrow or out of one.
pub spec fn is_unscathed(before: Bird, after: Bird) -> Bool {
  after.returned == before.returned
    and if before.is_ashore() { after.is_ashore() } else { after.status == before.status }
}

// These are bands from the register, in order, and so none is there twice.
pub spec fn is_roll(bands: [Band], colony: Colony) -> Bool {
  (every band in bands { band <= colony.birds.size })
    and every i in 1..bands.size { bands[i - 1] < bands[i] }
}

pub fn Colony.new() -> Colony { Colony { year: first_year, birds: [], nests: Map() } }

pub fn Colony.bird(self, band: Band) -> Bird? { @birds.get(band - 1) }

pub fn Colony.is_single(self, band: Band, sex: Sex) -> Bool {
  @bird(band) is some(bird) and bird.sex == sex and bird.status == :loafing
}

// Brings a young bird ashore, unless it's too soon.
pub fn Colony.come_home(edit self, band: Band) -> Bool {
  claim result
    == (old @bird(band) is some(bird) and bird.status == :at_sea and bird.fledged + 5 <= @year)
  claim if result { @birds[band - 1].status == :loafing } else { identical(self, old self) }

  bird = @bird(band) else return false
  if bird.status != :at_sea or @year < bird.due() { return false }
  @birds[band - 1].returned = @year
  @birds[band - 1].status = :loafing
  true
}

// Moves two single birds into a burrow, unless it already has a pair.
pub fn Colony.settle(edit self, spot: Spot, pair: Pair) -> Bool {
  claim result
    == (not old @nests.has(spot)
      and old @is_single(pair.female, :female)
      and old @is_single(pair.male, :male))
  claim if result { @nests.get(spot) == pair } else { identical(self, old self) }
  claim every taken, owners in old @nests { @nests.get(taken) == owners }

  if @nests.has(spot) { return false }
  if not @is_single(pair.female, :female) or not @is_single(pair.male, :male) { return false }
  @birds[pair.female - 1].status = :nesting(spot)
  @birds[pair.male - 1].status = :nesting(spot)
  @nests[spot] = pair
  true
}

// Frees a burrow. Its birds stay ashore, and look for another.
pub fn Colony.vacate(edit self, spot: Spot) {
  claim not @nests.has(spot)

  pair = @nests.swap_remove(spot) else return
  @birds[pair.female - 1].status = :loafing
  @birds[pair.male - 1].status = :loafing
}

// Records that a bird won't be seen again. It keeps its line in the register, and its band.
pub fn Colony.lose(edit self, band: Band) {
  bird = @bird(band) else return
  if bird.status is :gone(_) { return }
  if bird.status is :nesting(spot) { @vacate(spot) }
  @birds[band - 1].status = :gone(@year)
}

// Bands this year's chicks, at most one from each burrow, and sends them to sea.
pub fn Colony.end_year(edit self, chicks: Map<Spot, Chick>) {
  proved require every _, chick in chicks {
    if chick.parents is some(pair) { pair.female <= @birds.size and pair.male <= @birds.size }
  }

  claim @year == old @year + 1 and @birds.size == old @birds.size + chicks.size
  claim every i in old @birds.size..@birds.size {
    bird = @birds[i]
    bird.fledged == old @year
      and bird.status == :at_sea
      and chicks.get(bird.birthplace) == Chick { sex: bird.sex, parents: bird.parents }
  }

  claim every later in old @birds.size..@birds.size {
    every earlier in old @birds.size..later {
      @birds[earlier].birthplace != @birds[later].birthplace
    }
  }

  for birthplace, chick in chicks {
    invariant every i in old @birds.size..@birds.size { not _rest.has(@birds[i].birthplace) }

    band = @birds.size + 1
    @birds.push(Bird { band, sex: chick.sex, parents: chick.parents, birthplace, fledged: @year })
  }

  @year += 1
}

// How many young birds are at sea, by the year that they can next come home.
pub fn Colony.due_in(self, year: Int) -> Int {
  @birds.count(bird => bird.status == :at_sea and max(bird.due(), @year) == year)
}
