// The one thing that most needs doing this spring.
import ./defense { Site }
import ./game { Game }
import ./grounds
import ./season
import ./summer { pairs_needed, summers_needed }
import ./survey

pub type Advice =
  | build_wall(threatened: Int, site: Site)
  // There's no wall that would help the threatened pairs, or else no money for it.
  | brace(threatened: Int, site: Site?, meanwhile: Advice)
  | dig
  | relocate(leaving: Int)
  | put_out_decoys(due: Int)
  | make_room(wanted: Int, ready: Int)
  | rescue(pairs: Int)
  | lay_boardwalk
  | take_in_decoys
  | hold_steady(summers: Int)
  | wait
  | enjoy

// With fewer living birds than this, the colony won't reach its goal by itself for many years.
const healthy_stock = pairs_needed * 2 + 10

pub fn advise(state: Game) -> Advice {
  threatened = defense.threatened(state).size
  if threatened == 0 { return next_chore(state) }
  match defense.best_wall(state) {
    some(site) if state.fund >= grounds.Kind.wall.price => :build_wall(threatened, site)
    site => :brace(threatened, site, next_chore(state))
  }
}

fn next_chore(state: Game) -> Advice {
  if trouble(state) is some(advice) { return advice }
  if state.year_won() is not none { return :enjoy }
  census = state.census()
  if census.stands_alone() {
    return :hold_steady(summers_needed - summer.streak(state.summers))
  }

  if census.is_thriving() { return :take_in_decoys }

  stock = state.colony.birds.count(bird => bird.status is not :gone(_))
  if state.grounds.count(:burrow) == 0 { return :dig }
  if stock < healthy_stock and state.fostered.is_empty() and state.fund >= game.chick_price {
    return :relocate(homes_wanted(state))
  }

  if state.grounds.count(:boardwalk) == 0 and state.fund >= grounds.Kind.boardwalk.price {
    :lay_boardwalk
  } else {
    :wait
  }
}

// Anything that would lose birds this very summer.
fn trouble(state: Game) -> Advice? {
  unhappy = survey.unhappy_homes(state).size
  if unhappy > 0 { return :rescue(unhappy) }

  (due, land) = (state.colony.due_in(state.year()), survey.standing(state))
  if due > 0 and land.decoys.size + land.nests.size < 4 { return :put_out_decoys(due) }

  // A thriving colony needs room only for the pairs that a storm will drive out.
  (wanted, ready) = (homes_wanted(state), survey.vacancies(state).size)
  needed = if state.census().is_thriving() {
    state.colony.nests.size - land.nests.size
  } else {
    wanted
  }

  if needed > ready { :make_room(wanted, ready) } else { none }
}

// Roughly how many pairs this summer will bring, or drive out.
fn homes_wanted(state: Game) -> Int {
  land = survey.standing(state)
  driven_out = state.colony.nests.size - land.nests.size
  chance = season.homing_chance(land.decoys.size, land.nests.size)
  singles = state.colony.birds.count(bird => bird.status == :loafing)
  driven_out + (singles * 100 + state.colony.due_in(state.year()) * chance + 100) / 200
}

fn threat(pairs: Int) -> Text { "The storm threatens {pairs.with_noun("pair", "pairs")}." }

pub fn Advice.words(self) -> Text {
  match self {
    :build_wall(threatened, site) => {
      instead = if site.is_burrow { ", in place of the empty burrow," } else { "" }
      whom = if site.helps < threatened { "{site.helps} of them" } else { "them" }
      "{threat(threatened)} A wall at {site.spot.name()}{instead} would help {whom}."
    }
    :brace(threatened, some(site), meanwhile) => "{threat(threatened)} A wall at {site.spot.name()} would help, but the fund can't pay. {meanwhile.words()}"
    :brace(threatened, none, meanwhile) =>
      "{threat(threatened)} There's no good place for a wall. {meanwhile.words()}"
    :dig => "Click the turf to dig six or eight burrows close together, well away from the gulls. The Safety map shows where."
    :relocate(leaving) if leaving > 0 => "The colony could use more relocated chicks, but leave {leaving.with_noun("ticked burrow", "ticked burrows")} empty for the birds that are coming home."
    :relocate(_) => "Put relocated chicks in empty burrows. Only birds that fledge here will come back here, and they take five years."
    :put_out_decoys(due) => "{due.with_noun("bird is", "birds are")} due, but puffins only land where they see puffins. Put out decoys near your burrows."
    :make_room(wanted, ready) => "About {wanted.with_noun("pair", "pairs")} will want a home, and {ready.with_noun("empty burrow suits", "empty burrows suit")} them. Good ones have a green tick."
    :rescue(pairs) => "{pairs.with_noun("pair is", "pairs are")} about to leave. Look at the burrows marked in red, and give them company, safety or quiet."
    :lay_boardwalk => "The grant won't last. A boardwalk from the jetty brings in more gifts, but keep it three squares from your burrows."
    :take_in_decoys => "There are enough real puffins now to keep each other company."
    :hold_steady(summers) => "The decoys are gone. Keep the colony this strong for {summers.with_noun("more summer", "more summers")}."
    :wait => "Now the hard part, which is waiting. Let summer come when you're ready."
    :enjoy =>
      "The island belongs to the puffins. Stay as long as you like, and watch their families grow."
  }
}
