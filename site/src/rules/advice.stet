// The one thing that most needs doing this spring.
import ./game { Game }
import ./grounds
import ./season
import ./summer { pairs_needed, summers_needed }
import ./survey

pub type Advice =
  | dig
  | relocate(leaving: Int)
  | put_out_decoys(due: Int)
  | make_room(wanted: Int, ready: Int)
  | rescue(pairs: Int)
  | lay_boardwalk
  | take_in_decoys
  | hold_steady(summers: Int)
  | wait
  | enjoy

// With fewer living birds than this, the colony won't reach its goal by itself for many years.
const healthy_stock = pairs_needed * 2 + 10

pub fn advise(state: Game) -> Advice {
  if trouble(state) is some(advice) { return advice }
  if state.year_won() is not none { return :enjoy }
  census = state.census()
  if census.stands_alone() {
    return :hold_steady(summers_needed - summer.streak(state.summers))
  }

  if census.is_thriving() { return :take_in_decoys }

  stock = state.colony.birds.count(bird => bird.status is not :gone(_))
  if state.grounds.count(:burrow) == 0 { return :dig }
  if stock < healthy_stock and state.fostered.is_empty() and state.fund >= game.chick_price {
    return :relocate(homes_wanted(state))
  }

  if state.grounds.count(:boardwalk) == 0 and state.fund >= grounds.Kind.boardwalk.price {
    :lay_boardwalk
  } else {
    :wait
  }
}

// Anything that would lose birds this very summer.
fn trouble(state: Game) -> Advice? {
  unhappy = survey.unhappy_homes(state).size
  if unhappy > 0 { return :rescue(unhappy) }

  (due, census) = (state.colony.due_in(state.year()), state.census())
  if due > 0 and census.decoys + census.pairs < 4 { return :put_out_decoys(due) }

  (wanted, ready) = (homes_wanted(state), survey.vacancies(state).size)
  if wanted > ready and not census.is_thriving() { :make_room(wanted, ready) } else { none }
}

// Roughly how many new pairs this summer will bring.
fn homes_wanted(state: Game) -> Int {
  chance = season.homing_chance(state.grounds.count(:decoy), state.colony.nests.size)
  singles = state.colony.birds.count(bird => bird.status == :loafing)
  (singles * 100 + state.colony.due_in(state.year()) * chance + 100) / 200
}

pub fn Advice.words(self) -> Text {
  match self {
    :dig => "Click the turf to dig six or eight burrows close together, well away from the gulls. The Safety map shows where."
    :relocate(leaving) if leaving > 0 => "The colony could use more relocated chicks, but leave {leaving.with_noun("ticked burrow", "ticked burrows")} empty for the birds that are coming home."
    :relocate(_) => "Put relocated chicks in empty burrows. Only birds that fledge here will come back here, and they take five years."
    :put_out_decoys(due) => "{due.with_noun("bird is", "birds are")} due, but puffins only land where they see puffins. Put out decoys near your burrows."
    :make_room(wanted, ready) => "About {wanted.with_noun("pair", "pairs")} will want a home, and {ready.with_noun("empty burrow suits", "empty burrows suit")} them. Good ones have a green tick."
    :rescue(pairs) => "{pairs.with_noun("pair is", "pairs are")} about to leave. Look at the burrows marked in red, and give them company, safety or quiet."
    :lay_boardwalk => "The grant won't last. A boardwalk from the jetty brings in more gifts, but keep it three squares from your burrows."
    :take_in_decoys => "There are enough real puffins now to keep each other company."
    :hold_steady(summers) => "The decoys are gone. Keep the colony this strong for {summers.with_noun("more summer", "more summers")}."
    :wait => "Now the hard part, which is waiting. Let summer come when you're ready."
    :enjoy =>
      "The island belongs to the puffins. Stay as long as you like, and watch their families grow."
  }
}
