import random
import ./face { Feature }

test "nine strangers have no feature in common" (seed: u64) {
  var rng = random.new(seed)
  faces = strangers(edit rng).faces
  expect faces.size == 9
  for feature in Feature.all {
    expect Set.of(faces.map(face => face.style(feature))).size == 9
  }
}
