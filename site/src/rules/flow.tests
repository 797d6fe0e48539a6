const eastward = Pull { x: 1024 }

test "the pull pushes in proportion to the depth, and less on a slant" {
  film = Film { depth: 1000, stiffness: 640 }
  expect film.push(eastward, :east, 1000) == 16_000
  expect film.push(eastward, :southeast, 1000) == 11_312
  expect film.push(eastward, :south, 1000) == 0
  expect film.push(eastward, :west, 1000) == -16_000
  expect Film { ..film, depth: 2000 }.push(eastward, :east, 2000) == 32_000
}

test "a heap slumps toward shallower ground, with no pull at all" {
  film = Film { depth: 4096, stiffness: 624 }
  expect film.push(Pull {}, :north, 0) == 16_384
  expect film.push(Pull {}, :north, 2048) == 8192
}

test "thin paint is runnier than thick" {
  thin = Film { depth: 1000, stiffness: paint.Body.thin.stiffness }
  thick = Film { ..thin, stiffness: paint.Body.thick.stiffness }
  expect thin.runniness() > 3 * thick.runniness() > 0
}

test "the edge grips harder on rough paper, and at a spike than in a notch" {
  expect grip(300, 3) > grip(256, 3)
  expect grip(256, 1) > grip(256, 3) > grip(256, 5)
}
