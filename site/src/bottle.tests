import ./rules/paint { Pigment }
import ./setup { Spout }

const squeezing = Hand { at: vec2(0.5, 0), is_squeezing: true }

// Holds the hand for some frames, lets go, and returns all that lands.
fn pour(frames: Int, setup: Setup, hand: Hand = squeezing) -> List<Dab> {
  var bottle = Bottle(), turntable = Turntable(setup), landed = List<Dab>()
  for frame in 0..frames + 10 {
    turntable.step(1 / 60.0, setup)
    landed.append(bottle.step(1 / 60.0, if frame < frames { hand } else { none }, setup, turntable))
  }

  landed
}

test "the shortest squeeze gives one drop of the chosen paint, and no squeeze gives none" {
  [drop] =
    pour(1, Setup { pigment: :green, body: :thick, rpm: 0 }) else panic("that isn't one drop")
  expect (drop.pigment, drop.body) == (:green, :thick) and (drop.at - squeezing.at).length() < 0.01
  expect pour(60, Setup {}, hand: Hand { at: vec2(0.5, 0) }).is_empty()
}

test "drops and streams are of the chosen paint" {
  setup = Setup { pigment: each(Pigment.all), body: each(Body.all), spout: each(Spout.all) }
  landed = pour(10, setup)
  expect not landed.is_empty()
  expect landed.all(dab => (dab.pigment, dab.body) == (setup.pigment, setup.body))
}

// By hand: after a quarter turn clockwise, the point that's 0.5 below the spindle is 0.5 along the
// card's x axis from it, and the card's middle is 0.2 along.
test "paint lands where it's aimed on a card that has turned and is off center" {
  setup = Setup { spout: each(Spout.all), rpm: 15, shift: vec2(0.2, 0) }
  var turntable = Turntable(setup), bottle = Bottle()
  for _ in 0..60 { turntable.step(1 / 60.0, setup) }
  hand = Hand { at: vec2(0, 0.5), is_squeezing: true }
  landed = bottle.step(0.1, hand, setup, turntable) + bottle.step(0.11, none, setup, turntable)
  expect landed.size == 1 and (landed[0].at - vec2(0.3, 0)).length() < 0.01
}

test "thin paint drips faster than thick" {
  expect pour(120, Setup { body: :thin }).size == 16
  expect pour(120, Setup { body: :thick }).size == 10
}

test "a stream is unbroken on a fast card, and pours no more than on a still one" {
  (fast, still) =
    (pour(30, Setup { spout: :stream, rpm: 90 }), pour(30, Setup { spout: :stream, rpm: 0 }))
  for k in 1..fast.size {
    expect (fast[k].at - fast[k - 1].at).length() < fast[k].radius
  }

  expect fast.sum(dab => dab.depth).is_near(still.sum(dab => dab.depth), 10)
}
