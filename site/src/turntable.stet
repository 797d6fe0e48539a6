// The turntable, and the card that's clipped to it. A place in the scene is measured in card radii
// from the spindle, as the screen shows it, with y running down.
import math { tau }
import shading { Vec2, clamp, direction }
import ./rules/spin { Spin }
import ./setup { Setup }

// The motor gains or loses at most this many turns a second in each second.
const most_surge: F32 = 0.9

// `speed` is in turns a second, clockwise, and `angle` is how far the card has turned.
pub type Turntable {
  pub readonly speed: F32,
  surge: F32 = 0,
  pub readonly angle: F32 = 0,
  shift: Vec2,
}

pub fn Turntable.new(setup: Setup) -> Turntable {
  Turntable { speed: setup.speed(), shift: setup.shift }
}

pub fn Turntable.step(edit self, seconds: F32, setup: Setup) {
  @surge = clamp((setup.speed() - @speed) * 6, -most_surge, most_surge)
  @speed += @surge * seconds
  @angle = (@angle + @speed * tau * seconds).floor_mod(tau)
  @shift = @shift.mix(setup.shift, seconds * 6)
}

pub fn Turntable.spin(self) -> Spin { Spin { speed: @speed, surge: @surge, axis: @shift * -1 } }

// The place on the card that's under a place in the scene, and the reverse.
pub fn Turntable.to_card(self, at: Vec2) -> Vec2 { at.rotate(direction(-@angle)) - @shift }
pub fn Turntable.to_scene(self, at: Vec2) -> Vec2 { (at + @shift).rotate(direction(@angle)) }
