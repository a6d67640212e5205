// Describes the square that's pointed at, as a puffin would judge it.
import ../hand
import ../rules/island { Spot }
import ../rules/remarks
import ../rules/survey
import ../session
import ../storm_watch

pub view Inspector() {
  <div id="inspector" aria-live="polite">
    if hand.cursor is some(spot) { <Square spot={spot}/> }
  </div>
}

view Square(spot: Spot) {
  live rating = survey.rate(session.game, spot)

  <div class="square">
    <p>
      <b>{remarks.title(session.game, spot)} " " <small>{spot.name()}</small></b>
      if survey.can_be_dug(spot) { <span>{remarks.verdict(session.game, spot)}</span> }
      if remarks.exposure(session.game, spot) is some(words) { <span id="exposure">{words}</span> }
      if not hand.lee.is_empty() {
        <span id="lee">
          "A wall here would shelter {hand.lee.map(square => square.name()).join(", ")}"
          if storm_watch.warning is some(coming) {
            " from the {coming.wind.name}."
          } else {
            ", depending on the wind."
          }
        </span>
      }
    </p>
    if survey.can_be_dug(spot) {
      <dl>
        <div><dt>"Company"</dt><dd>{@rating.company}</dd></div>
        <div><dt>"+ Safety"</dt><dd>{@rating.safety}</dd></div>
        <div><dt>"− Disturbance"</dt><dd>{@rating.disturbance}</dd></div>
        <div><dt>"= Appeal"</dt><dd>{@rating.appeal()}</dd></div>
      </dl>
    }
  </div>
}
