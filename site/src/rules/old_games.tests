// Games as they played out before there were storms. Each fingerprint is of a whole save, and was
// taken from the last build that had none.
import codec
import json
import sha256
import ./warden

fn fingerprint(saved: Str) -> Text { codec.hex(sha256.sha256(saved)).first_bytes(16) }

test "the first ten years play out as they did before there were storms" {
  (seed, expected) = each((1, "14a35720d78ee618"), (2, "cef9f00be287ab79"), (3, "ca25c4edee8ced37"))
  expect fingerprint(json.encode(warden.played(u32(seed), 10))) == expected
}
