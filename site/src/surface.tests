fn light_from(density: Rgb) -> Rgb { density.map(amount => (-amount * darkest).exp()) }

test "blue and yellow make green" {
  mixed = color_of_mix(Mix { specks: [0, 100, 0, 100, 0, 0] })
  expect mixed.g > 2 * mixed.r and mixed.g > 2 * mixed.b
}

test "a deep layer hides the one below, and a shallow one only tints it" {
  red = cover(shading.transparent, Mix.only(:red, 900))
  hidden = light_from(cover(red, Mix.only(:blue, 900)).rgb())
  tinted = light_from(cover(red, Mix.only(:blue, 5)).rgb())
  expect hidden.b > 0.6 and hidden.r < 0.02
  expect tinted.r > 0.3 and tinted.b < 0.2
}
