// The things that people have built.
import browser
import ../rules/grounds { Grounds, Kind }
import ../rules/island { Spot }
import ./brush { Brush }
import ./layout { center }
import ./sprites { Drawing }

// These lie on the ground, so they're painted before anything that stands on it.
pub fn paint_flat(brush: Brush, grounds: Grounds) {
  stretches =
    grounds.fixtures.keys().filter_map(spot => (try grounds.fixtures.get(spot)?.joins, spot))
  for (from, to) in stretches { paint_deck(brush, from, to, "#6b4e2e", 4.0) }
  for (from, to) in stretches { paint_deck(brush, from, to, "#d3ab70", 0.0) }
  for (from, to) in stretches { paint_planks(brush, from, to) }
  for spot in grounds.all(:burrow) {
    brush.place(center(spot), () => brush.sprite(sprites.burrow))
  }
}

fn paint_deck(brush: Brush, from: Spot, to: Spot, color: Str, drop: F64) {
  (a, b) = (center(from), center(to))
  (left, top) = (min(a.x, b.x) - 13.0, min(a.y, b.y) - 11.0)
  brush.box(color, left, top + drop, (a.x - b.x).abs() + 26.0, (a.y - b.y).abs() + 22.0, 2.0)
}

fn paint_planks(brush: Brush, from: Spot, to: Spot) {
  (across, down) = if from.row == to.row { (0.0, 10.5) } else { (12.5, 0.0) }
  for plank in 2..=8 {
    at = center(from).toward(center(to), F64(plank) / 8.0 + 0.02)
    brush.line("#a07c48", 1.0, [(at.x - across, at.y - down), (at.x + across, at.y + down)])
  }
}

pub fn sprite_for(kind: Kind) -> Drawing {
  match kind {
    :decoy => sprites.decoy
    :burrow => sprites.burrow
    :scarecrow => sprites.scarecrow
    :boardwalk => sprites.planks
    :wall => sprites.wall
  }
}
