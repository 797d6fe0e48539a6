import shading { vec2 }

fn attended_world(edit setup: Setup) -> World {
  var world = World(1, setup)
  world.set_attended(true, setup)
  for _ in 0..60 {
    world.step(1 / 60.0, edit setup, Viewing {}, Hand { at: vec2(0.5, 0.5) })
  }

  world
}

test "the attendant paints with the viewer's controls, and ignores a hand that only hovers" {
  var setup = Setup {}
  world = attended_world(edit setup)
  expect world.attendant is not none and (setup.pigment, setup.rpm) == (:blue, 54)
  expect world.painting.tally().poured.of(:blue) > 0
}

test "the attendant leaves when the viewer squeezes the bottle or changes the setup" {
  var setup = Setup {}
  var world = attended_world(edit setup)
  is_squeezing = each(true, false)
  if not is_squeezing { setup.rpm = 10 }
  chosen = setup
  world.step(1 / 60.0, edit setup, Viewing {}, Hand { at: vec2(0.5, 0.5), is_squeezing })
  expect world.attendant is none and setup == chosen
}

test "a card with no paint on it isn't kept" {
  var world = World(1, Setup {})
  world.change_card(:black)
  expect world.gallery.cards.is_empty() and world.paper == :black
}
