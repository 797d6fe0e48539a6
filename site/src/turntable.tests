import shading { vec2 }

fn run_for(edit turntable: Turntable, steps: Int, speed: F32) {
  for _ in 0..steps { turntable.step(1 / 60.0, speed) }
}

test "the card turns clockwise under a point that stays still" {
  var turntable = Turntable(0.5)
  run_for(edit turntable, 30, 0.5)
  expect (turntable.to_card(vec2(0, 1)) - vec2(1, 0)).length() < 0.001
}

test "the motor takes time to reverse, and the paint feels it" {
  var turntable = Turntable(0.9)
  run_for(edit turntable, 60, -0.9)
  expect turntable.speed.abs() < 0.01 and turntable.spin().surge < -0.8
  run_for(edit turntable, 180, -0.9)
  expect turntable.speed.is_near(-0.9, 0.001) and turntable.spin().surge.abs() < 0.01
}
