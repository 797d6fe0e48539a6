// Everything that moves. None of it is kept on the GPU, so it outlasts losing that.
import shading { Vec2 }
import ./bottle { Bottle, Hand }
import ./gallery { Gallery, Paper, Pose }
import ./painting { Painting }
import ./setup { Setup }
import ./spray { Spray }
import ./turntable { Turntable }
import ./viewing { Viewing }

const paint_step: F32 = 1 / 60.0

// `unspent` is the time that has passed since the paint's last step.
pub type World {
  pub readonly painting: Painting,
  pub readonly paper: Paper = :white,
  pub readonly turntable: Turntable,
  pub readonly bottle: Bottle = Bottle(),
  pub readonly spray: Spray = Spray(),
  pub readonly gallery: Gallery = Gallery(),
  seed: u16,
  unspent: F32 = paint_step / 2,
}

pub fn World.new(seed: u16, setup: Setup) -> World {
  World { painting: Painting(seed), turntable: Turntable(setup), seed }
}

pub fn World.card_pose(self) -> Pose {
  Pose { center: @turntable.to_scene(Vec2.zero()), angle: @turntable.angle }
}

// Puts a clean card on the turntable, and rinses the guard. The old card is kept if it's painted.
pub fn World.change_card(edit self, paper: Paper) {
  tally = @painting.tally()
  if tally.wet.total() + tally.dried.total() > 0 {
    @gallery.add(@painting.picture(), @paper, @card_pose())
  }

  @seed = @seed +% 1
  (@painting, @paper, @spray) = (Painting(@seed), paper, Spray())
}

pub fn World.step(edit self, seconds: F32, setup: Setup, viewing: Viewing, hand: Hand?) {
  @gallery.step(seconds)
  @turntable.step(seconds, setup, viewing.is_steady)
  @spray.step(seconds)
  for dab in @bottle.step(seconds, hand, setup, @turntable) {
    @painting.dab(dab)
    @spray.catch_miss(dab, @turntable)
  }

  // The paint's steps are all the same length, whatever the screen's frame rate.
  @unspent += seconds
  while @unspent >= paint_step {
    for spill in @painting.step(@turntable.spin()) { @spray.throw(spill, @turntable) }
    @unspent -= paint_step
  }
}
