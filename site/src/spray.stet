// The droplets that fly from the card, and the stains that they leave on the splash guard. Places
// here are fixed to the room, so a steady view has to turn them.
import shading { Rgb, Vec2, mix, random, sqrt }
import ./painting { Dab }
import ./rim { Spill }
import ./surface
import ./turntable { Turntable }

// The foot and the top of the guard's sloping wall, in card radii from the spindle.
pub const wall_foot: F32 = 1.1
pub const wall_top: F32 = 1.37

// It flies in a straight line until it's `range` from the spindle, where it meets the wall.
pub data Droplet { at: Vec2, velocity: Vec2, radius: F32, color: Rgb, range: F32 }

// `smear` reaches from the stain's center to the end of its tail.
pub data Stain { at: Vec2, smear: Vec2, radius: F32, color: Rgb }

// By the time that there are this many stains, the oldest have mostly been covered.
const most_stains = 3000

pub type Spray {
  pub readonly droplets: List<Droplet> = [],
  pub readonly stains: List<Stain> = [],
  thrown_count: Size = 0,
}

pub fn Spray.new() -> Spray { Spray {} }

// A droplet leaves along the rim's own path, though more slowly, so that the eye can follow it.
pub fn Spray.throw(edit self, spill: Spill, turntable: Turntable) {
  @thrown_count += 1
  at = turntable.to_room(turntable.to_scene(spill.at))
  outward = at.normalize_or_zero() * (0.3 + random(@thrown_count * 2) * 0.4)
  @droplets.push(Droplet {
    at,
    velocity: at.perpendicular() * (turntable.speed * 2) + outward,
    radius: sqrt(F32(spill.specks)) * 0.00008,
    color: spill.color,
    range: mix(max(wall_foot, at.length()), wall_top - 0.04, random(@thrown_count * 2 + 1)),
  })
}

// Leaves a stain if this dab has missed the card.
pub fn Spray.catch_miss(edit self, dab: Dab, turntable: Turntable) {
  if dab.at.length() < 1 { return }
  at = turntable.to_room(turntable.to_scene(dab.at))
  color = surface.color_of(dab.pigment)

  // Those that it hides are dropped, or a stream would soon push out the ones that can be seen.
  @stains.retain(stain => (stain.at - at).length() + stain.reach() > dab.radius * 1.05)
  @stains.push(Stain { at, smear: at * -0.01, radius: dab.radius, color })
}

fn Stain.reach(self) -> F32 { max(@radius, @smear.length()) }

pub fn Spray.step(edit self, seconds: F32) {
  for edit droplet in @droplets {
    droplet.at += droplet.velocity * seconds
    if droplet.has_landed() { @stains.push(droplet.stain()) }
  }

  @droplets.retain(droplet => not droplet.has_landed())
  if @stains.size > most_stains { @stains.remove_range(0, @stains.size - most_stains) }
}

fn Droplet.has_landed(self) -> Bool { @at.length() >= @range }

// A droplet flattens as it lands, and skids along the wall.
fn Droplet.stain(self) -> Stain {
  outward = @at.normalize_or_zero()
  skid = @velocity - outward * (@velocity.dot(outward) * 1.1)
  Stain {
    at: outward * @range,
    smear: skid * (@radius * 3.6),
    radius: @radius * 1.7,
    color: @color,
  }
}
