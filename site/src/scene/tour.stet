// The boat, and the visitors who walk out along the boardwalk and back.
import ../rules/grounds { Grounds }
import ../rules/island { Spot, jetty }
import ../timeline { dusk, part }
import ./figure { Figure, heading }
import ./land { pier_end }
import ./layout { Point, center, jitter, scatter }
import ./sprites

const visitors_per_figure = 10
const most_drawn = 24
const docking = 0.14
const coats: List<Literal> = ["#e2553a", "#f2b929", "#3d7fc1", "#8a5fb0", "#f6f1e4"]

pub fn figures(grounds: Grounds, visitors: Int, progress: F64) -> List<Figure> {
  if visitors == 0 { return [] }
  ends = grounds.all(:boardwalk).filter(spot => not grounds.is_joined(spot))
  goals = if ends.is_empty() { [jetty].map(spot => spot) } else { ends }
  var all: List<Figure> = [boat(progress)]
  for n in 0..min(visitors.ceil_div(visitors_per_figure), most_drawn) {
    trip = part(progress, docking + scatter(n, 0) * 0.16, dusk - docking - 0.16)
    if 0.0 < trip < 1.0 {
      all.push(walker(n, grounds.route_to(goals[n % goals.size]), trip))
    }
  }

  all
}

fn boat(progress: F64) -> Figure {
  nearness = part(progress, 0.0, docking) - part(progress, dusk, docking)
  at = Point { x: -50.0, y: 660.0 }.toward(pier_end.moved(-18.0, 44.0), nearness)
  Figure { sprite: sprites.boat, at, size: 1.2, facing: if progress < dusk { 1.0 } else { -1.0 } }
}

// Each one walks most of the way along a route, stops to look, and walks back.
fn walker(n: Int, route: [Spot], trip: F64) -> Figure {
  stops = [pier_end] + route.map(center)
  outing = min(min(trip, 1.0 - trip) * 3.0, 1.0) * (0.6 + scatter(n, 1) * 0.39)
  along = outing * F64(route.size)
  leg = along.floor().to_int_clamped(0, route.size - 1)
  (from, to) = (stops[leg], stops[leg + 1])
  Figure {
    sprite: sprites.visitor(coats[n % coats.size]),
    at: from.toward(to, along - F64(leg)).moved(jitter(n, 2, 7.0), 3.0 + jitter(n, 3, 5.0)),
    lift: (along * 9.0).sin().abs() * 2.0,
    facing: if trip < 0.67 { heading(from, to) } else { heading(to, from) },
  }
}
