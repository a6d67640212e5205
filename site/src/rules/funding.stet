// Where the money comes from: a grant that dwindles, and visitors who come to see puffins.
import ./colony { first_year }
import ./habitat { Habitat, nearest }
import ./season { Outlook }

pub type Dollars = Int where 0 <= it

pub const starting_fund = 1500
pub const gift_per_visitor = 4

// Visitors can make out a puffin from this many squares away.
pub const viewing_distance = 3

// The grant that arrives as this year's summer ends.
pub fn grant(year: Int) -> Dollars { grant_after(year - first_year) }

table grant_after(years: Int) -> Dollars {
  0..=3 => 500
  4..=7 => 300
  else  => 100
}

pub fn visitors(land: Habitat, outlook: Outlook) -> Int {
  usual = interest(land) * land.boats.crowd
  match outlook {
    :press => usual * 2
    :fog => usual / 2
    else => usual
  }
}

// A stroll and a few decoys are worth a little, but what people want is a close look at a real
// pair.
fn interest(land: Habitat) -> Int {
  stroll = min(land.walkways.size, 10)
  decoys = min(land.decoys.count(spot => nearest(land.walkways, spot) <= viewing_distance), 6)
  pairs = land.nests.sum(spot => max(viewing_distance + 1 - nearest(land.walkways, spot), 0))
  4 + stroll + decoys + 3 * pairs
}
