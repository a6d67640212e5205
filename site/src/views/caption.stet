// The words over the island while a summer plays out.
import icons { Icon }
import ../session
import ../timeline

pub view Caption() {
  live words = if session.latest.summers.last() is some(summer) {
    timeline.caption(summer, session.progress)
  } else {
    ""
  }

  <div class="caption">
    <p id="caption">{@words}</p>
    <button class="small" on.click={session.end_show()}>
      "Skip" <Icon name={icons.fast_forward}/>
    </button>
  </div>
}
