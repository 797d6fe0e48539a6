// The turntable, and the way that the viewer sees it. A place in the scene is measured in card
// radii from the spindle, with y running down the screen.
import math { tau }
import shading { Vec2, clamp, direction }
import ./rules/spin { Spin }

// The motor gains or loses at most this many turns a second in each second.
const most_surge: F32 = 0.9

// `speed` is in turns a second, clockwise, and `angle` is how far the card has turned.
pub type Turntable { pub readonly speed: F32, surge: F32 = 0, pub readonly angle: F32 = 0 }

pub fn Turntable.new(speed: F32) -> Turntable { Turntable { speed } }

pub fn Turntable.step(edit self, seconds: F32, wanted_speed: F32) {
  @surge = clamp((wanted_speed - @speed) * 6, -most_surge, most_surge)
  @speed += @surge * seconds
  @angle = (@angle + @speed * tau * seconds).floor_mod(tau)
}

pub fn Turntable.spin(self) -> Spin { Spin { speed: @speed, surge: @surge } }

// The place on the card that's under a place in the scene.
pub fn Turntable.to_card(self, at: Vec2) -> Vec2 { at.rotate(direction(-@angle)) }
