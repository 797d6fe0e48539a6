fn at(x: Int, y: Int) -> Place { grid.place_at(x, y) else panic("that's off the card") }

test "the pull is outward, and grows with the distance and the square of the speed" {
  expect Spin {}.pull_at(at(126, 0), 640) == Pull {}
  expect Spin { speed: 1 }.pull_at(at(126, 0), 640).x == 1024
  expect Spin { speed: 1 }.pull_at(at(0, -63), 640).y == -512
  expect Spin { speed: -0.5 }.pull_at(at(126, 0), 640).x == 256
}

// To the right of the axis, a card that turns clockwise is moving down.
test "paint lags behind the turn, and thin paint more than thick" {
  (thin, thick) =
    (Spin { speed: 1 }.pull_at(at(126, 0), 640), Spin { speed: 1 }.pull_at(at(126, 0), 2600))
  expect thin.y < thick.y < 0
  expect Spin { speed: -1 }.pull_at(at(126, 0), 640).y == -thin.y
  expect Spin { surge: 1 }.pull_at(at(126, 0), 640) == Pull { y: -250 }
}

test "off center, the pull is away from the axis and not from the card's middle" {
  spin = Spin { speed: 1, axis: vec2(0.25, 0) }
  expect spin.pull_at(at(63, 0), 640) == Pull {}
  expect spin.pull_at(at(0, 0), 640).x == -512
}

test "paint dries faster as it flies outward" {
  expect Spin { speed: -1 }.breeze_at(at(200, 0)) > Spin { speed: -1 }.breeze_at(at(50, 0)) > 1
  expect Spin {}.breeze_at(at(200, 0)) == 1
}

// This works in cells and F64s, and shares no helper with the code. A pull is rounded to a whole
// number.
test "the pull and the breeze follow their formulas, wherever the cell and the spindle are" (
  x: i8,
  y: i8,
  axis_x: i8,
  axis_y: i8,
  speed: i8,
  surge: i8,
  stiffness: Stiffness,
) {
  (turns, gain) = (F64(speed) / 85.0, F64(surge) / 140.0)
  spin = Spin { speed: F32(turns), surge: F32(gain), axis: vec2(F32(axis_x), F32(axis_y)) / 504 }
  (right, down) = ((F64(x) - F64(axis_x) / 2.0) / 252.0, (F64(y) - F64(axis_y) / 2.0) / 252.0)
  thrown = 2048.0 * turns * turns
  lag = thrown * turns * 560.0 / (800.0 + F64(stiffness)) + gain * 500.0

  pull = spin.pull_at(at(x, y), stiffness)
  expect F64(pull.x).is_near(right * thrown + down * lag, 1.01)
  expect F64(pull.y).is_near(down * thrown - right * lag, 1.01)
  distance = (right * right + down * down).sqrt()
  expect F64(spin.breeze_at(at(x, y))).is_near(1.0 + 2.0 * turns.abs() * distance, 0.0001)
}
