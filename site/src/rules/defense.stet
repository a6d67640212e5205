// Which pairs the announced storm threatens, and where a wall would do them the most good.
import ./game { Game }
import ./habitat { Habitat }
import ./island { Spot, spots }
import ./storm { Wind }

// The pairs that it would drive out, or leave without the company or safety that keeps them.
pub fn threatened(game: Game) -> List<Spot> {
  coming = game.warning() else return []
  land = game.habitat()
  after = coming.wind.leaves(land)
  land.nests.filter(home => not after.nests.has(home) or is_spoiled(home, land, after))
}

fn is_spoiled(home: Spot, before: Habitat, after: Habitat) -> Bool {
  before.rate(home).holds() and not after.rate(home).holds()
}

// A square for a wall, which is empty or has an empty burrow, and how many pairs it would help.
pub data Site { spot: Spot, helps: Int, is_burrow: Bool }

pub fn best_wall(game: Game) -> Site? {
  wind = try game.warning()?.wind
  (land, marked, pairs) = (game.habitat(), game.announced_threat().victims, threatened(game))
  bare = wind.leaves(land)
  var sites = List<Site>()
  for spot in spots.filter(spot => marked.any(thing => wind.is_behind(thing, spot))) {
    is_burrow = land.is_free(spot, game.fostered)
    if not is_burrow and game.grounds.objection_to_adding(:wall, spot) is not none { continue }
    var walled = copy land
    walled.walls.push(spot)
    sheltered = wind.leaves(walled)
    if unsettles(spot, land, walled) or unsettles(spot, bare, sheltered) { continue }

    helps = pairs.count(home => fortune(home, sheltered) > fortune(home, bare))
    if helps > 0 { sites.push(Site { spot, helps, is_burrow }) }
  }

  sites.max_by(
    site => (
      site.helps,
      not site.is_burrow,
      marked.count(thing => wind.is_behind(thing, site.spot)),
      -land.burrows.count(burrow => burrow.distance(site.spot) == 1),
    )
  )
}

// Whether the gulls on a new wall would make one of its neighbors leave.
fn unsettles(wall: Spot, before: Habitat, after: Habitat) -> Bool {
  before.nests.any(home => home.distance(wall) == 1 and is_spoiled(home, before, after))
}

// It's worst to be driven out, since a pair that only leaves may still lay somewhere else.
fn fortune(home: Spot, after: Habitat) -> Int {
  if not after.nests.has(home) { 0 } else if not after.rate(home).holds() { 1 } else { 2 }
}
