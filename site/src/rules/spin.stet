// The turntable's motion, as it's felt by paint that rides on the card.
import shading { Vec2, vec2 }
import ./flow { Pull }
import ./grid { Place }
import ./paint { Stiffness }

// `speed` is in turns a second, clockwise, and `surge` is how much that rises in a second. `axis`
// is the point that the card turns about, measured in card radii from its center.
pub data Spin { speed: F32 = 0, surge: F32 = 0, axis: Vec2 = Vec2.zero() }

// The pull on paint that's one card radius from the axis, at one turn a second.
const outward_pull: F32 = 2048

// The sideways pull there, while the speed rises by one turn a second in each second.
const surge_pull: F32 = 500

// A cell's place, in card radii from the card's center.
pub fn position_of(place: Place) -> Vec2 {
  vec2(F32(grid.x_of(place)), F32(grid.y_of(place))) / F32(grid.card_radius)
}

// Paint is thrown outward. It also lags behind the card as the card speeds up, and as the paint
// moves out to where the card goes faster. That bends the rays, and most of all the runny ones.
pub fn Spin.pull_at(self, place: Place, stiffness: Stiffness) -> Pull {
  outward = position_of(place) - @axis
  thrown = outward_pull * @speed * @speed
  lag = thrown * @speed * 560 / F32(800 + stiffness) + @surge * surge_pull
  pull = outward * thrown - outward.perpendicular() * lag
  Pull { x: to_whole(pull.x), y: to_whole(pull.y) }
}

fn to_whole(pull: F32) -> i16 { i16(pull.to_int_clamped(-32_000, 32_000)) }

// How fast paint dries here, where still air is 1. The faster it's carried, the faster it dries.
pub fn Spin.breeze_at(self, place: Place) -> F32 {
  1 + 2 * @speed.abs() * (position_of(place) - @axis).length()
}
