// The turntable, and the card that's clipped to it. A place in the scene is measured in card radii
// from the spindle, as the screen shows it, with y running down.
import bytes { Bytes }
import math { tau }
import shading { Vec2, clamp, direction }
import ./rules/spin { Spin }
import ./setup { Setup, is_shift, most_rpm }
import ./viewing { Viewing }

// The motor gains or loses at most this many turns a second in each second.
const most_surge: F32 = 0.9

// `speed` is in turns a second, clockwise, and `angle` is how far the card has turned on the
// screen. `room_speed` and `room_angle` are the guard's, which seems to turn in a steady view.
pub type Turntable {
  pub readonly speed: F32,
  surge: F32 = 0,
  pub readonly angle: F32 = 0,
  pub readonly room_speed: F32 = 0,
  pub readonly room_angle: F32 = 0,
  shift: Vec2,
}

pub Turntable is Bytes

// One that has been stored could hold any numbers at all.
pub fn Turntable.is_possible(self) -> Bool {
  @speed.abs() * 60 < most_rpm + 1
    and is_shift(@shift)
    and [@surge, @angle, @room_speed, @room_angle].all(number => number.is_finite())
}

pub fn Turntable.new(setup: Setup) -> Turntable {
  Turntable { speed: setup.speed(), shift: setup.shift }
}

// The view goes by real time, so that it can be changed while the world is paused.
pub fn Turntable.step(edit self, real_seconds: F32, setup: Setup, viewing: Viewing = Viewing {}) {
  seconds = real_seconds * viewing.pace.rate
  if seconds > 0 { @settle(setup) }
  @surge = clamp((setup.speed() - @speed) * 6, -most_surge, most_surge)
  @speed += @surge * seconds
  @shift = @shift.mix(setup.shift, seconds * 6)

  // A steady view eases the card upright by the shorter way, and then holds it there.
  turned = @speed * tau * seconds
  to_upright = (@angle / tau).round() * tau - @angle
  seen = if viewing.is_steady { to_upright * real_seconds * 8 } else { turned }
  @angle = (@angle + seen).floor_mod(tau)
  @room_speed = if viewing.is_steady { -@speed * viewing.pace.rate } else { 0 }
  @room_angle = (@room_angle + seen - turned).floor_mod(tau)
}

// Easing alone stalls a rounding error short, by an amount that depends on the frames' lengths.
// Paint would feel that, and no two runs at a steady speed would be quite alike.
fn Turntable.settle(edit self, setup: Setup) {
  if (setup.speed() - @speed).abs() < near_enough { @speed = setup.speed() }
  if (setup.shift - @shift).length() < near_enough { @shift = setup.shift }
}

const near_enough: F32 = 0.0001

pub fn Turntable.spin(self) -> Spin { Spin { speed: @speed, surge: @surge, axis: @shift * -1 } }

// The place on the card that's under a place in the scene, and the reverse.
pub fn Turntable.to_card(self, at: Vec2) -> Vec2 { at.rotate(direction(-@angle)) - @shift }
pub fn Turntable.to_scene(self, at: Vec2) -> Vec2 { (at + @shift).rotate(direction(@angle)) }

// The place in the room that's seen at a place in the scene, and the reverse.
pub fn Turntable.to_room(self, at: Vec2) -> Vec2 { at.rotate(direction(-@room_angle)) }
pub fn Turntable.from_room(self, at: Vec2) -> Vec2 { at.rotate(direction(@room_angle)) }
