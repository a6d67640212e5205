// Each reason why the rules refuse a play, in the words that the page shows.

pub table Refusal | message: Str {
  // These are about a square, and what's built on it.
  wrong_ground    | "That can't go on this ground."
  too_hard        | "Burrows need turf or boulders."
  taken           | "There's something here already."
  nothing_there   | "There's nothing of yours here to take away."
  nothing_to_move | "There's nothing there to move."
  adrift          | "A boardwalk has to join the jetty or another boardwalk, edge to edge."
  strands_walkers | "That would cut off the rest of the boardwalk. Start from its far end."
  // These are about chicks, pairs and money.
  no_burrow       | "A chick needs a burrow. Dig one first."
  occupied        | "This burrow is occupied."
  no_permit       | "That's all the chicks that this year's permit allows."
  pair_at_home    | "A burrow can't be moved while a pair is nesting in it."
  too_dear        | "The fund can't pay for that."
}
