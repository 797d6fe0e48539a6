const squeezing = Hand { at: vec2(0.5, 0), is_squeezing: true }

// Holds the hand for some frames, lets go, and returns all that lands.
fn pour(frames: Int, setup: Setup, hand: Hand = squeezing) -> List<Dab> {
  var bottle = Bottle(), turntable = Turntable(setup), landed = List<Dab>()
  for frame in 0..frames + 10 {
    turntable.step(1 / 60.0, setup)
    landed.append(bottle.step(1 / 60.0, if frame < frames { hand } else { none }, setup, turntable))
  }

  landed
}

test "the shortest squeeze gives one drop of the chosen paint, and no squeeze gives none" {
  [drop] =
    pour(1, Setup { pigment: :green, body: :thick, rpm: 0 }) else panic("that isn't one drop")
  expect (drop.pigment, drop.body) == (:green, :thick) and (drop.at - squeezing.at).length() < 0.01
  expect pour(60, Setup {}, hand: Hand { at: vec2(0.5, 0) }).is_empty()
}

test "thin paint drips faster than thick" {
  expect pour(120, Setup { body: :thin }).size == 16
  expect pour(120, Setup { body: :thick }).size == 10
}

test "a stream is unbroken on a fast card, and pours no more than on a still one" {
  (fast, still) =
    (pour(30, Setup { spout: :stream, rpm: 90 }), pour(30, Setup { spout: :stream, rpm: 0 }))
  for k in 1..fast.size {
    expect (fast[k].at - fast[k - 1].at).length() < fast[k].radius
  }

  expect fast.sum(dab => dab.depth).is_near(still.sum(dab => dab.depth), 10)
}
