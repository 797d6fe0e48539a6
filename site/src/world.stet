// Everything that moves. None of it is kept on the GPU, so it outlasts losing that.
import ./bottle { Bottle, Hand }
import ./painting { Painting }
import ./setup { Setup }
import ./spray { Spray }
import ./turntable { Turntable }
import ./viewing { Viewing }

const paint_step: F32 = 1 / 60.0

// `unspent` is the time that has passed since the paint's last step.
pub type World {
  pub readonly painting: Painting,
  pub readonly turntable: Turntable,
  pub readonly bottle: Bottle = Bottle(),
  pub readonly spray: Spray = Spray(),
  unspent: F32 = paint_step / 2,
}

pub fn World.new(seed: u16, setup: Setup) -> World {
  World { painting: Painting(seed), turntable: Turntable(setup) }
}

pub fn World.step(edit self, seconds: F32, setup: Setup, viewing: Viewing, hand: Hand?) {
  @turntable.step(seconds, setup, viewing.is_steady)
  for dab in @bottle.step(seconds, hand, setup, @turntable) {
    @painting.dab(dab)
    @spray.catch_miss(dab, @turntable)
  }

  @spray.step(seconds)

  // The paint's steps are all the same length, whatever the screen's frame rate.
  @unspent += seconds
  while @unspent >= paint_step {
    for spill in @painting.step(@turntable.spin()) { @spray.throw(spill, @turntable) }
    @unspent -= paint_step
  }
}
