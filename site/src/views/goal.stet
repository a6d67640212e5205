// How near the warden is to success, and the moment when it comes.
import widgets/dialog
import ../rules/summer { natives_needed, pairs_needed, summers_needed }
import ../scene/sprites
import ../session
import ./parts { Sprite }

pub view Goal() {
  live census = session.game.census()

  <section id="goal" class="sheet">
    if session.game.year_won() is some(year) {
      <h2>"Self-sustaining since {year}"</h2>
    } else {
      <h2>"The goal"</h2>
    }
    <Measure label="Nesting pairs" value={@census.pairs} needed={pairs_needed}/>
    <Measure label="Island-born nesters" value={@census.natives} needed={natives_needed}/>
    <Measure
      label="Then, summers without decoys"
      value={summer.streak(session.game.summers)}
      needed={summers_needed}
    />
  </section>
}

view Measure(label: Str, value: Int, needed: Int) {
  <div class="measure">
    <span>{label}</span>
    <b>"{value} / {needed}"</b>
    <progress aria-label={label} max={needed} value={value}></progress>
  </div>
}

pub view Ending(on.close) {
  state = session.game
  birds = state.colony.birds

  <dialog.Dialog class="ending" aria-label="The puffins are back" on.close={on.close()}>
    <div class="parade" aria-hidden="true">
      for _ in 0..5 { <Sprite drawing={sprites.puffin}/> }
    </div>
    <h2>"The puffins are back"</h2>
    <p>
      "For three summers there hasn't been a wooden bird on the island, and nobody missed them. "
      "It took you {state.summers.size} years."
    </p>
    <dl>
      <div><dt>"Nesting pairs"</dt><dd>{state.colony.nests.size}</dd></div>
      <div><dt>"Relocated"</dt><dd>{birds.count(bird => bird.parents is none)}</dd></div>
      <div><dt>"Island-born"</dt><dd>{birds.count(bird => bird.parents is not none)}</dd></div>
      <div>
        <dt>"Visitors"</dt><dd>{state.summers.sum(past => past.visitors).with_commas()}</dd>
      </div>
    </dl>
    <button class="primary" on.click={on.close()}>"Stay on as warden"</button>
  </dialog.Dialog>
}
