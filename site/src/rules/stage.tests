// Sets up games that would be hard to reach by playing. It writes each as a save and reads it back,
// so they have to keep the rules.
import json { Json }
import ./colony { Chick, Colony, Pair }
import ./game { Game }
import ./grounds { Grounds, Kind }
import ./habitat { Boats }
import ./helpers { squares }
import ./island { Spot, spots }
import ./season { Outlook }
import ./storm { Storm, Wind }
import ./summer { Summer }

pub data Save {
  seed: u32,
  colony: Colony,
  grounds: Grounds,
  fostered: Set<Spot>,
  fund: Int,
  boats: Boats,
  summers: List<Summer>,
  storm_year: Int? = none,
}

pub Save is Json

pub fn Save.new(state: Game) -> Save {
  json.try_decode<Save>(json.encode(state)) else panic("a Save no longer matches a Game")
}

pub fn Save.open(self) -> Game {
  json.try_decode<Game>(json.encode(self)) else panic("that isn't a legal game")
}

// The text that the page would have saved before there were storms.
pub fn as_old_save(state: Game) -> Text { json.encode(Save { ..Save(state), storm_year: none }) }

const distant_year = 9999

// A new island that no storm will reach.
pub fn calm(seed: u32) -> Game { Save { ..Save(Game(seed)), storm_year: distant_year }.open() }

// An island with its boats closed. Each Str is of squares, as in "F6 G6".
pub data Stage {
  // The wind of a storm that's due in 1983. With none, no storm comes.
  wind: Wind? = none,
  year: Int = 1983,
  // Burrows with pairs in them. Pip and Skerry have the first, and Mabel and Tuck the second.
  pairs: Str = "",
  // Burrows with relocated chicks in them.
  chicks: Str = "",
  burrows: Str = "",
  decoys: Str = "",
  scarecrows: Str = "",
  boardwalk: Str = "",
  walls: Str = "",
  // Birds that are ashore with no mate, and birds that are due home. Their sexes take turns.
  singles: Int = 0,
  due: Int = 0,
  fund: Int = 1000,
  outlook: Outlook? = none,
}

// Finds a seed that has the right wind and outlook, and that loses no bird in the next two winters.
pub fn Stage.game(self) -> Game {
  var idle = calm(0)
  while idle.year() < @year { idle.run_summer() }
  for seed in 0..1000 {
    if @wind is some(wanted) and Storm(u32(seed), 1983).wind != wanted { continue }
    state = Save {
      seed: u32(seed),
      colony: @colony(),
      grounds: @grounds(),
      fostered: Set.of(squares(@chicks)),
      fund: @fund,
      boats: :closed,
      summers: idle.summers,
      storm_year: if @wind is none { distant_year } else { 1983 },
    }.open()

    if @outlook is some(wanted) and state.outlook() != wanted { continue }
    var later = copy state
    for _ in 0..2 { later.run_summer() }
    if later.summers.all(past => past.lost.is_empty()) { return state }
  }

  panic("no seed suits")
}

fn Stage.grounds(self) -> Grounds {
  var built = Grounds()
  for (kind, names) in [
    (Kind.burrow, @pairs),
    (Kind.burrow, @chicks),
    (Kind.burrow, @burrows),
    (Kind.decoy, @decoys),
    (Kind.scarecrow, @scarecrows),
    (Kind.boardwalk, @boardwalk),
    (Kind.wall, @walls),
  ] {
    for spot in squares(names) {
      built.add(kind, spot, 1973) catch _ { panic("that can't go there") }
    }
  }

  built
}

fn Stage.colony(self) -> Colony {
  homes = squares(@pairs)
  ashore = 2 * homes.size + @singles
  var birds = Colony(), chicks = Map<Spot, Chick>()
  for i in 0..ashore + @due {
    chicks[spots[i]] = Chick { sex: if i % 2 == 0 { :female } else { :male }, parents: none }
  }

  while birds.year < @year {
    birds.end_year(if birds.year == @year - 5 { chicks } else { Map() })
  }

  for band in 1..=ashore { _ = birds.come_home(band) }
  for i, home in homes {
    _ = birds.settle(home, Pair { female: 2 * i + 1, male: 2 * i + 2 })
  }

  birds
}
