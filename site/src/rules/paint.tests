test "a part has the same share of each color, rounded down" {
  mix = Mix { specks: [100, 7, 0, 3, 4000, 1] }
  expect mix.part(whole / 4) == Mix { specks: [25, 1, 0, 0, 1000, 0] }
  expect mix.part(whole) == mix and mix.part(0) == Mix {}
}

test "each pigment is counted by itself" {
  var mix = Mix {}
  for k, pigment in Pigment.all { mix.add(Mix.only(pigment, 10 + k)) }
  mix.remove(Mix.only(:blue, 3))
  expect Pigment.all.map(pigment => Int(mix.of(pigment))) == [10, 11, 12, 10, 14, 15]
  expect mix.total() == 72
}
