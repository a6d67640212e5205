// The rules, in a player's words.
import ../rules/colony { years_at_sea }
import ../rules/funding { viewing_distance }
import ../rules/game { carrying_price, chicks_a_year }
import ../rules/habitat { appeal_to_settle, appeal_to_stay, sight }
import ../rules/season { homing_chance, years_of_grace }
import ../rules/storm { first_storm, lee_length }
import ../rules/summer { natives_needed, pairs_needed, summers_needed }
import ../scene/sprites { Drawing }
import ../session
import ./parts { Sprite }

pub view Guide() {
  <div class="guide">
    <Topic title="Start with chicks" drawing={sprites.puffling}>
      "A puffin returns to the island that it fledged from. Dig burrows, and fill up to "
      "{chicks_a_year} a year with chicks from a distant colony. Each one that fledges is banded, "
      "and then vanishes to sea for {years_at_sea} years."
    </Topic>
    <Topic title="Call them home" drawing={sprites.decoy}>
      "No bird lands on an empty island. With one decoy or nesting pair to see, "
      "{homing_chance(1, 0)}% come home when they're due, and with a dozen, {homing_chance(12, 0)}% do. "
      "The rest get {years_of_grace} more years, at half the chance."
    </Topic>
    <Topic title="How they choose" drawing={sprites.burrow}>
      "A new pair takes the free burrow with the most appeal, which is company plus safety, less "
      "disturbance. It wants {appeal_to_settle} or more, and a decoy or a pair within {sight} squares. "
      "It leaves if the appeal drops under {appeal_to_stay}, or if its company goes."
    </Topic>
    <Topic title="One egg a year" drawing={sprites.gull}>
      "A burrow holds one pair, and they lay one egg. Gulls, disturbance and hunger can each take "
      "it. Burrows are safer far from the three gull roosts, among boulders, and near a scarecrow."
    </Topic>
    <Topic title="Pay your way" drawing={sprites.boat}>
      "The grant shrinks, so you'll come to rely on gifts. Visitors give most for real pairs within "
      "{viewing_distance} squares of the boardwalk. Cautious boats disturb birds two squares away. "
      "Busy ones bring twice the people, and are heard all over the island."
    </Topic>
    <Topic title="Storms" drawing={sprites.storm_mark}>
      "From {first_storm}, a storm comes every two or three years, with a year's warning. It crosses "
      "the half of the island that faces its wind, before any bird comes home, and wrecks every "
      "burrow, decoy and scarecrow there that has no shelter. Those have a purple mark, and there's "
      "no refund. Boardwalks and walls stand."
    </Topic>
    <Topic title="Stone walls" drawing={sprites.wall}>
      "A square has shelter if it's boulders, or if a wall stands up to {lee_length} squares straight "
      "upwind, whatever is between. But gulls perch on walls, so the eight squares around one lose 2 "
      "safety, however many walls they touch."
    </Topic>
    <Topic title="Driven out" drawing={sprites.scar}>
      "A storm kills no banded bird. A pair whose burrow is wrecked has first pick of the rest, but "
      "lays no egg that summer. A relocated chick is lost with its burrow. Wrecked things draw nobody "
      "home, and give no company or safety."
    </Topic>
    <Topic title="Moving things" drawing={sprites.scarecrow}>
      "With the Move tool, click something that you've built, and then an empty square that it could "
      "be built on. That costs ${carrying_price} however far, which is never returned, and the thing "
      "keeps its age. To let go for free, press Escape or click it again. A chick goes with its burrow, "
      "but a nesting pair's can't be moved, and all of the boardwalk must still reach the jetty."
    </Topic>
    <Topic title="Take the decoys away" drawing={sprites.puffin}>
      "You've succeeded when {pairs_needed} pairs nest for {summers_needed} summers running, with no "
      "decoys, and with {natives_needed} island-born birds among them. Under twenty years is good going."
    </Topic>
    <footer>
      <p class="muted">
        "Keys 1 to 9 choose a tool. On the island, the arrow keys and Enter use it. Escape skips a "
        "summer. The game is saved in this browser as you play. It's inspired by Project Puffin, "
        "which began in Maine in 1973."
      </p>
      <button on.click={session.ask_to_start_over()}>"Start a new island"</button>
    </footer>
  </div>
}

view Topic(title: Str, drawing: Drawing, children: view()) {
  <section class="sheet">
    <h2><Sprite drawing={drawing}/>{title}</h2>
    <p>children()</p>
  </section>
}
