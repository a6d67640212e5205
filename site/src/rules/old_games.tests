// Games as they played out before there were storms. Each fingerprint is of a whole save, and was
// taken from the last build that had none.
import codec
import json
import sha256
import ./game { Game }
import ./stage { as_old_save }
import ./warden

fn fingerprint(saved: Str) -> Text { codec.hex(sha256.sha256(saved)).first_bytes(16) }

test "the first ten years play out as they did before there were storms" {
  (seed, expected) = each((1, "14a35720d78ee618"), (2, "cef9f00be287ab79"), (3, "ca25c4edee8ced37"))
  expect fingerprint(as_old_save(warden.played(u32(seed), 10))) == expected
}

test "with no storm and no wall, so does a whole game" {
  set_time_limit(120s)
  (seed, expected) = each((1, "ef7794502d886660"), (2, "1c88deeadab7b794"), (3, "aea96999097debf2"))
  expect fingerprint(as_old_save(warden.played_in_calm(u32(seed), 25))) == expected
}

fn open(saved: Str) -> Game {
  json.try_decode<Game>(saved) else panic("an old save wasn't read")
}

test "a save from spring 1990 opens untouched, with a warning for 1991" {
  saved = as_old_save(warden.played_in_calm(1, 17))
  expect fingerprint(saved) == "4368460bfe49b604"

  spring = open(saved)
  expect as_old_save(spring) == saved
  expect spring.warning()?.year == 1991 and not spring.announced_threat().victims.is_empty()

  var state = copy spring
  state.run_summer()
  expect state.grounds == spring.grounds and state.warning() == spring.warning()
}

test "an old save's first storm is in 1983, or the year after its spring if that's later" {
  (spring, expected) = each((1973, 1983), (1981, 1983), (1982, 1983), (1983, 1984), (1984, 1985))
  var state = open(as_old_save(warden.played_in_calm(1, spring - 1973)))
  while state.warning() is none { state.run_summer() }
  expect state.year() == expected - 1 and state.warning()?.year == expected
}
