fn at(x: Int, y: Int) -> Place { grid.place_at(x, y) else panic("that's off the card") }

test "the pull is outward, and grows with the distance and the square of the speed" {
  expect Spin {}.pull_at(at(126, 0), 640) == Pull {}
  expect Spin { speed: 1 }.pull_at(at(126, 0), 640).x == 1024
  expect Spin { speed: 1 }.pull_at(at(0, -63), 640).y == -512
  expect Spin { speed: -0.5 }.pull_at(at(126, 0), 640).x == 256
}

// To the right of the axis, a card that turns clockwise is moving down.
test "paint lags behind the turn, and thin paint more than thick" {
  (thin, thick) =
    (Spin { speed: 1 }.pull_at(at(126, 0), 640), Spin { speed: 1 }.pull_at(at(126, 0), 2600))
  expect thin.y < thick.y < 0
  expect Spin { speed: -1 }.pull_at(at(126, 0), 640).y == -thin.y
  expect Spin { surge: 1 }.pull_at(at(126, 0), 640) == Pull { y: -250 }
}

test "off center, the pull is away from the axis and not from the card's middle" {
  spin = Spin { speed: 1, axis: vec2(0.25, 0) }
  expect spin.pull_at(at(63, 0), 640) == Pull {}
  expect spin.pull_at(at(0, 0), 640).x == -512
}

test "paint dries faster as it flies outward" {
  expect Spin { speed: -1 }.breeze_at(at(200, 0)) > Spin { speed: -1 }.breeze_at(at(50, 0)) > 1
  expect Spin {}.breeze_at(at(200, 0)) == 1
}
