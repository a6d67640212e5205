// The order of events as a summer plays out on the screen. Progress runs from 0 to 1, and a storm
// comes before that.
import ./rules/story
import ./rules/summer { Summer }

pub const gathering = -0.5
pub const landing = 0.06
pub const laying = 0.42
pub const hatching = 0.56
pub const dusk = 0.78

// How far along something is that starts at `start` and takes `length`, from 0 to 1.
pub fn part(progress: F64, start: F64, length: F64) -> F64 {
  ((progress - start) / length).clamp(0.0, 1.0)
}

pub fn opening(summer: Summer) -> F64 {
  if summer.storm is none { 0.0 } else { gathering }
}

// A summer with no grown birds and no storm has less to watch.
pub fn seconds(summer: Summer) -> F64 {
  if summer.returned.is_empty() and summer.census.pairs == 0 and summer.storm is none {
    5.0
  } else {
    10.0
  }
}

pub fn caption(summer: Summer, progress: F64) -> Text {
  if summer.storm is some(damage) and progress < 0.0 {
    return "April. A storm comes out of the {damage.wind.name}."
  }

  if progress < landing + 0.12 { return "May. We watch the sea…" }
  if progress < laying {
    return if summer.returned.is_empty() and summer.census.pairs > 0 {
      "No young birds this year."
    } else {
      story.arrivals(summer)
    }
  }

  if progress < dusk {
    eggs = summer.eggs()
    return if eggs > 0 {
      "June. {eggs.with_noun("egg", "eggs")}, one to a burrow."
    } else {
      "June. Not an egg on the island."
    }
  }

  fledged = story.met(summer, :fledged)
  if fledged == 0 {
    "August. The island is quiet."
  } else {
    "August. {fledged.with_noun("chick slips", "chicks slip")} away to sea."
  }
}
