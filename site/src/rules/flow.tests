const eastward = Pull { x: 1024 }

test "the pull pushes in proportion to the depth, and less on a slant" {
  film = Film { depth: 1000, stiffness: 640 }
  expect film.push(eastward, :east, 1000) == 16_000
  expect film.push(eastward, :southeast, 1000) == 11_312
  expect film.push(eastward, :south, 1000) == 0
  expect film.push(eastward, :west, 1000) == -16_000
  expect Film { ..film, depth: 2000 }.push(eastward, :east, 2000) == 32_000
}

test "a pull pushes alike whichever way it points" {
  (toward, pull) = each(
    (Direction.east, eastward),
    (Direction.south, Pull { y: 1024 }),
    (Direction.west, Pull { x: -1024 }),
    (Direction.north, Pull { y: -1024 }),
  )
  film = Film { depth: 1000, stiffness: 640 }
  pushes = List.filled_by(8, k => film.push(pull, Direction.all[(Int(toward) + k) % 8], 1000))
  expect pushes == [16_000, 11_312, 0, -11_312, -16_000, -11_312, 0, 11_312]
}

// By hand: this film's push is reckoned as the pull plus 2.
test "a film takes longer strides the nearer its push is to its stiffness" {
  film = Film { depth: 64, stiffness: 500 }
  pulls: [i16] = [997, 998, 1997, 1998, 3997, 3998]
  expect pulls.map(x => Int(film.stride(Pull { x }))) == [8, 4, 4, 2, 2, 1]
  expect pulls.map(y => Int(film.stride(Pull { y: -y }))) == [8, 4, 4, 2, 2, 1]
}

test "a heap slumps toward shallower ground, with no pull at all" {
  film = Film { depth: 4096, stiffness: 624 }
  expect film.push(Pull {}, :north, 0) == 16_384
  expect film.push(Pull {}, :north, 2048) == 8192
}

test "thin paint is runnier than thick" {
  thin = Film { depth: 1000, stiffness: paint.Body.thin.stiffness }
  thick = Film { ..thin, stiffness: paint.Body.thick.stiffness }
  expect thin.runniness() > 3 * thick.runniness() > 0
}

test "the edge grips harder on rough paper, and at a spike than in a notch" {
  expect grip(300, 3) > grip(256, 3)
  expect grip(256, 1) > grip(256, 3) > grip(256, 5)
  expect List.filled_by(9, wet => grip(200, wet))
    == [28_000, 24_000, 20_000, 16_000, 12_000, 8000, 4000, 1000, 1000]
}
