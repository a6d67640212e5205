// The column beside the island, where the warden plans a summer and reads about the last.
import icons { Icon }
import ../rules/advice { advise }
import ../rules/funding
import ../rules/habitat { Boats }
import ../rules/storm { Storm }
import ../rules/story
import ../rules/survey
import ../session
import ../storm_watch
import ./goal { Goal }
import ./parts { dollars }
import ./report { Report }

pub view Desk() {
  <aside class="desk">
    <Plan/>
    if storm_watch.warning is some(coming) and not session.is_summer { <Warning coming={coming}/> }
    <div aria-live="polite">
      if session.game.summers.last() is some(summer) {
        <section id="report" class="sheet">
          <h2>"Summer {summer.year}"</h2>
          <Report summer={summer}/>
        </section>
      } else {
        <Welcome/>
      }
    </div>
    <Goal/>
  </aside>
}

view Welcome() {
  <section class="sheet">
    <h2>"Welcome, warden"</h2>
    <p>
      "Puffins settle only where they see other puffins, and this island has none. Rear chicks here, "
      "wait five years, and fool them home with wooden company. You'll have succeeded when you can "
      "take the decoys away."
    </p>
  </section>
}

view Warning(coming: Storm) {
  live at_risk =
    Map.of(storm_watch.threat.victims, spot => (spot, session.game.grounds.fixtures[spot].kind))
  live chicks = session.game.doomed_chicks().size

  <section id="warning" class="sheet">
    <h2>
      "A storm " if coming.year == session.game.year() { "this year" } else { "next year" }
    </h2>
    <p>
      "It will cross {coming.wind.path} from the {coming.wind.name}, as summer {coming.year} comes. "
      "As the island stands, it would wreck {story.inventory(@at_risk)}."
      if @chicks > 0 {
        " {@chicks.with_noun("relocated chick", "relocated chicks")} would be lost."
      }
    </p>
  </section>
}

view Plan() {
  live next_step = advise(session.game)
  live outlook = session.game.outlook()
  live visitors = survey.expected_visitors(session.game)

  <section class="sheet">
    <div class="heading" aria-live="polite">
      <h2>
        if session.is_summer { "Summer " } else { "Spring " } {session.game.year()}
      </h2>
      if storm_watch.warning is some(coming) {
        <b id="storm">
          <Icon name={icons.cloud_lightning}/>"{coming.year}: {coming.wind.name} storm"
        </b>
      }
    </div>
    <p id="advice">
      {@next_step.words()}
      if @next_step is :take_in_decoys | :brace(_, _, :take_in_decoys) {
        <button class="small" disabled={session.is_summer} on.click={session.take_in_decoys()}>
          "Take in all the decoys"
        </button>
      }
    </p>
    <p id="outlook"><b>"{@outlook.title}. "</b>{@outlook.advice}</p>
    <div class="boats">
      <span>"Boats"</span>
      <div class="segmented" role="group" aria-label="Visitor boats">
        for boats in Boats.all {
          <button
            disabled={session.is_summer}
            aria-pressed={session.game.boats == boats}
            on.click={session.set_boats(boats)}
          >
            {boats.label}
          </button>
        }
      </div>
    </div>
    <p id="forecast" class="muted">
      "About {dollars(@visitors * funding.gift_per_visitor)} in gifts "
      "and a {dollars(funding.grant(session.game.year()))} grant."
    </p>
    // It isn't disabled outright, since it would then lose the keyboard's focus. A double click
    // counts once, even for someone who has turned the show off.
    <button
      class="primary"
      aria-disabled={session.is_summer}
      on.click={if event.click_count < 2 { session.run_summer() }}
    >
      <Icon name={icons.sun}/>"Let summer come"
    </button>
  </section>
}
