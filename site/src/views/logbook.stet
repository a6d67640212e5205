// Every summer so far, as a chart and in words.
import ../rules/summer { Summer, pairs_needed }
import ../scene/sprites
import ../session
import ./parts { Blank }
import ./report { Report }

const plot_width = 900.0
const plot_height = 170.0

// A year's label may be wider than its bar.
const margin = 18.0

// The chart has room for this many years before its bars get thinner.
const fewest_years = 20

pub view Logbook() {
  if session.game.summers.is_empty() {
    <Blank drawing={sprites.egg} title="A blank page">
      "Each summer is written up here when it ends."
    </Blank>
  } else {
    <div class="logbook">
      <section class="sheet chart">
        <h2>"Nesting pairs"</h2>
        <div class="scroller"><Chart summers={session.game.summers}/></div>
      </section>
      for summer in session.game.summers.reversed() key summer.year {
        <article class="sheet">
          <h2>{summer.year} " " <small class="muted">{summer.outlook.title}</small></h2>
          <Report summer={summer}/>
        </article>
      }
    </div>
  }
}

view Chart(summers: [Summer]) {
  most = max(summers.map(summer => summer.census.pairs).max() else 0, pairs_needed)
  (step, scale) = (plot_width / F64(max(summers.size, fewest_years)), plot_height / F64(most))
  label_every = summers.size.ceil_div(fewest_years + 5)
  goal = plot_height - F64(pairs_needed) * scale

  <svg
    viewBox="{-margin} -22 {plot_width + 2.0 * margin} {plot_height + 46.0}"
    role="img"
    aria-label="Nesting pairs in each year, as listed below"
  >
    <line class="goal" x1="0" x2={plot_width} y1={goal} y2={goal}/>
    <text x="0" y={goal - 6.0}>"The goal: {pairs_needed} pairs"</text>
    <line x1="0" x2={plot_width} y1={plot_height} y2={plot_height}/>
    for i, summer in summers key i {
      (middle, tall) = ((F64(i) + 0.5) * step, F64(summer.census.pairs) * scale)
      <rect
        x={middle - step * 0.36}
        y={plot_height - tall}
        width={step * 0.72}
        height={tall}
        rx="3"
      />
      if i % label_every == 0 {
        <text class="count" x={middle} y={plot_height - tall - 6.0}>{summer.census.pairs}</text>
        <text class="year" x={middle} y={plot_height + 18.0}>{summer.year}</text>
      }
    }
  </svg>
}
