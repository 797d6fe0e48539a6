import shading { vec2 }
import ./viewing

fn run_for(edit turntable: Turntable, steps: Int, setup: Setup) {
  for _ in 0..steps { turntable.step(1 / 60.0, setup) }
}

fn is_at(place: Vec2, x: F32, y: F32) -> Bool { (place - vec2(x, y)).length() < 0.001 }

test "the card turns clockwise under a point that stays still" {
  var turntable = Turntable(Setup { rpm: 30 })
  run_for(edit turntable, 30, Setup { rpm: 30 })
  expect is_at(turntable.to_card(vec2(0, 1)), 1, 0)
}

test "the motor takes time to reverse, and the paint feels it" {
  var turntable = Turntable(Setup { rpm: 54 })
  run_for(edit turntable, 60, Setup { rpm: 54, is_reversed: true })
  expect turntable.speed.abs() < 0.01 and turntable.spin().surge < -0.8
  run_for(edit turntable, 180, Setup { rpm: 54, is_reversed: true })
  expect turntable.speed.is_near(-0.9, 0.001) and turntable.spin().surge.abs() < 0.01
}

test "a shifted card circles the spindle, and paint is thrown from the point that's over it" {
  var turntable = Turntable(Setup { rpm: 30 })
  run_for(edit turntable, 150, Setup { rpm: 30, shift: vec2(0.2, 0) })
  expect is_at(turntable.to_scene(Vec2.zero()), 0, 0.2)
  expect is_at(turntable.to_card(Vec2.zero()), -0.2, 0) and is_at(turntable.spin().axis, -0.2, 0)
}

test "a steady view holds the card upright, while the paint still feels it spin" {
  setup = Setup { rpm: 30 }
  var turntable = Turntable(setup)
  run_for(edit turntable, 45, setup)
  for _ in 0..105 { turntable.step(1 / 60.0, setup, Viewing { is_steady: true }) }
  expect is_at(turntable.to_card(vec2(0, 1)), 0, 1) and turntable.spin().speed == 0.5

  // The card has really made a turn and a quarter, so the guard seems to have gone back that far.
  expect is_at(direction(turntable.room_angle), 0, -1)
}

test "the turntable settles at just the speed and the shift that were set, at any frame rate" {
  (frame_rate, pace) = (each(30, 60, 240), each(viewing.Pace.slow, :full))
  setup = Setup { rpm: each(0, 37, 90), is_reversed: true, shift: vec2(0.1, -0.2) }
  var turntable = Turntable(Setup {})
  for _ in 0..frame_rate * 25 { turntable.step(1 / F32(frame_rate), setup, Viewing { pace }) }
  expect turntable.spin() == Spin { speed: setup.speed(), axis: setup.shift * -1 }
}
