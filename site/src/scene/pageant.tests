import ../rules/warden
import ./sprites { Drawing }

// In this game's sixth summer, five birds come home, two pairs lay, and two chicks are relocated.
fn drawn(sprite: Drawing, progress: F64) -> Int {
  var before = warden.played(1, 5)
  warden.prepare(edit before)
  var after = copy before
  after.run_summer()
  figures(before, after, progress, 0.0).count(one => one.sprite == sprite and one.opacity > 0.0)
}

test "the show has the birds, eggs and chicks that the summer had" {
  expect drawn(sprites.puffin, 0.0) == 0 and drawn(sprites.puffling, 0.0) == 2
  expect drawn(sprites.puffin, laying) == 5 and drawn(sprites.egg, laying) == 0
  expect drawn(sprites.egg, hatching - 0.01) == 2
  expect drawn(sprites.puffling, dusk) == 3
  expect drawn(sprites.puffling, 1.0) == 0 and drawn(sprites.puffin, 1.0) == 5
}
