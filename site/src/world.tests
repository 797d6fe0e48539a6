import shading { vec2 }

fn attended_world(edit setup: Setup) -> World {
  var world = World(1, setup)
  world.set_attended(true, setup)
  for _ in 0..60 {
    world.step(1 / 60.0, edit setup, Viewing {}, Hand { at: vec2(0.5, 0.5) })
  }

  world
}

test "the attendant paints with the viewer's controls, and ignores a hand that only hovers" {
  var setup = Setup {}
  world = attended_world(edit setup)
  expect world.attendant is not none and (setup.pigment, setup.rpm) == (:blue, 54)
  expect world.painting.tally().poured.of(:blue) > 0
}

test "the attendant leaves when the viewer squeezes the bottle or changes the setup" {
  var setup = Setup {}
  var world = attended_world(edit setup)
  is_squeezing = each(true, false)
  if not is_squeezing { setup.rpm = 10 }
  chosen = setup
  world.step(1 / 60.0, edit setup, Viewing {}, Hand { at: vec2(0.5, 0.5), is_squeezing })
  expect world.attendant is none and setup == chosen
}

test "a card with no paint on it isn't kept" {
  var world = World(1, Setup {})
  world.change_card(:black)
  expect world.gallery.cards.is_empty() and world.paper == :black
}

test "nothing moves, drips or dries while the world is paused" {
  var setup = Setup {}
  var world = attended_world(edit setup)
  (picture, tally, pose) = (world.painting.picture(), world.painting.tally(), world.card_pose())
  hand = Hand { at: vec2(0.5, 0.5), is_squeezing: each(false, true) }
  for _ in 0..30 {
    world.step(1 / 60.0, edit setup, Viewing { pace: :paused }, hand)
  }

  expect world.painting.picture() == picture and world.painting.tally() == tally
  expect world.card_pose() == pose and world.bottle.falling.is_empty()
}

test "slow motion turns the card a fifth as far" {
  var setup = Setup { rpm: 60 }
  var world = World(1, setup)
  for _ in 0..60 {
    world.step(1 / 60.0, edit setup, Viewing { pace: :slow }, none)
  }

  expect world.card_pose().angle.is_near(6.2832 / 5, 0.001)
}

test "a tap drips, even on a frame that took no time" {
  var setup = Setup {}
  var world = World(1, setup)
  world.step(0, edit setup, Viewing {}, Hand { at: vec2(0, 0), is_squeezing: true })
  expect world.bottle.falling.size == 1
}

test "a drop that's still in the air doesn't land on the next card" {
  var setup = Setup {}
  var world = World(1, setup)
  world.step(1 / 60.0, edit setup, Viewing {}, Hand { at: vec2(0, 0), is_squeezing: true })
  world.change_card(:white)
  for _ in 0..20 { world.step(1 / 60.0, edit setup, Viewing {}, none) }
  expect world.painting.tally().poured.total() == 0
}
