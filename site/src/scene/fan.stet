// Lays out a bird's descendants as a fan, with one ring for each generation.
import math { pi }
import ../rules/colony { Band }
import ../rules/family { Descendant }
import ./layout { Point }

pub const radius = 200.0

// `bend` is where the twig's curve is pulled toward, on its way from the parent to the chick.
pub data Twig { key band: Band, from: Point, bend: Point, to: Point }

// The ancestor is at the origin, and the fan opens downward.
pub fn twigs(ancestor: Band, descendants: [Descendant]) -> List<Twig> {
  wedges = share_out(ancestor, descendants)
  rings = max(wedges.values().map(wedge => wedge.ring).max() else 0, 2)
  descendants.map(one => {
    (parent, chick) = (wedge_of(wedges, one.parent), wedge_of(wedges, one.band))
    Twig {
      band: one.band,
      from: place(parent.middle(), F64(parent.ring) / F64(rings)),
      bend: place(chick.middle(), (F64(parent.ring) + 0.4) / F64(rings)),
      to: place(chick.middle(), F64(chick.ring) / F64(rings)),
    }
  })
}

// A bird's part of the fan, whose whole width is 1. Its chicks have used it up as far as `next`.
data Wedge { ring: Int, start: F64, width: F64, next: F64 }

fn Wedge.middle(self) -> F64 { @start + @width / 2.0 }

fn wedge_of(wedges: Map<Band, Wedge>, band: Band) -> Wedge {
  wedges.get(band) else panic("a chick is listed before its parent")
}

// Each bird's wedge is as wide as the number of childless birds that its line ends in.
fn share_out(ancestor: Band, descendants: [Descendant]) -> Map<Band, Wedge> {
  var tips = Map<Band, Int>()
  for _, one in reverse descendants {
    own = tips.get(one.band) else 1
    tips.get_or_insert(one.parent, 0) += own
  }

  var wedges = Map<Band, Wedge>()
  wedges[ancestor] = Wedge { ring: 0, start: 0.0, width: 1.0, next: 0.0 }
  for one in descendants {
    parent = wedge_of(wedges, one.parent)
    width = F64(tips.get(one.band) else 1) / F64(tips.get(ancestor) else 1)
    wedges[one.band] = Wedge { ring: parent.ring + 1, start: parent.next, width, next: parent.next }
    wedges[one.parent] = Wedge { ..parent, next: parent.next + width }
  }

  wedges
}

// The fan is squashed a little, to suit the card that it's in.
fn place(across: F64, out: F64) -> Point {
  angle = (0.03 + across * 0.94) * pi
  Point { x: -angle.cos() * out * radius, y: angle.sin() * out * radius * 0.75 }
}

test "each twig starts where its parent's ends, and the oldest chick is on the left" {
  line = [(2, 1), (3, 1), (4, 2), (5, 2)].map(((band, parent)) => Descendant {
    band: Band(band),
    parent: Band(parent),
  })

  [elder, younger, first, second] = twigs(1, line)[..] else panic("there should be four")
  expect elder.from.x.abs() + elder.from.y.abs() == 0.0
  expect first.from == elder.to and second.from == elder.to
  expect first.to.x < elder.to.x < 0.0 and younger.to.x > 0.0
  expect second.to.y.is_near(150.0, 0.001)
}
