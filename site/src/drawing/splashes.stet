// Draws the stains on the guard, and the droplets that are flying toward it.
import graphics { RenderPass }
import shading { direction, mix, saturate }
import ../spray { Spray, wall_foot, wall_top }
import ../turntable { Turntable }
import ./blobs { Blob }

// When the guard seems to turn, its stains are smeared into streaks, which are easier on the eye
// than spots that rush by.
pub fn draw_stains(edit pass: RenderPass, spray: Spray, turntable: Turntable, pixel_size: F32) {
  turn = direction(turntable.room_angle)
  streak = min(turntable.room_speed.abs() * 0.25, 0.2)
  stains = spray.stains.map(stain => {
    at = stain.at.rotate(turn)
    half_streak = at.perpendicular() * (streak / 2)
    height = saturate((at.length() - wall_foot) / (wall_top - wall_foot))
    Blob {
      head: at - half_streak,
      tail: at + half_streak + stain.smear.rotate(turn) * (1 - streak * 5),
      radius: stain.radius,
      tail_radius: stain.radius * mix(0.15, 1, streak * 5),
      color: stain.color * mix(0.62, 1, height),
      bulge: 0.42 * (1 - streak * 5),
      opacity: 1 - streak * 3,
    }
  })

  blobs.draw(edit pass, stains, pixel_size)
}

pub fn draw_droplets(edit pass: RenderPass, spray: Spray, turntable: Turntable, pixel_size: F32) {
  turn = direction(turntable.room_angle)
  droplets = spray.droplets.map(droplet => Blob {
    head: droplet.at.rotate(turn),
    tail: (droplet.at - droplet.velocity * 0.025).rotate(turn),
    radius: droplet.radius,
    tail_radius: droplet.radius * 0.2,
    color: droplet.color,
  })

  blobs.draw(edit pass, droplets, pixel_size)
}
