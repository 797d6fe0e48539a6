test "a place knows where it is" (x: i8, y: i8) {
  place = place_at(x, y) else panic("that's well inside the card")
  expect (x_of(place), y_of(place)) == (x, y)
}

test "the card is round" {
  expect place_at(251, 0) is not none and place_at(252, 0) is none
  expect place_at(-178, 178) is not none and place_at(-179, 179) is none
  expect place_at(600, -1) is none
}

test "a neighbor is one step away, even at the rim" {
  (x, y) = each((0, 0), (251, 0), (-251, 0), (0, 251), (0, -251))
  toward = each(Direction.all)
  next = neighbor(place_at(x, y) else panic("that's on the card"), toward)
  expect (x_of(next), y_of(next)) == (x + toward.dx, y + toward.dy)
}
