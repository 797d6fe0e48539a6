// The things that stay still: the counter, and the tin bowl whose sloping wall is the splash guard.
import shading { Rgb, Vec2, gray, mix, noise, rgb, saturate, smoothstep, vec2 }
import ../spray { wall_foot, wall_top }
import ./light { coverage, toward_lamp }

// The outside of the bowl's lip, in card radii from the spindle.
pub const lip_edge: F32 = 1.43

pub fn color_at(at: Vec2, pixel_size: F32) -> Rgb {
  radius = at.length()
  floor_color(radius)
    .mix(wall_color(at), coverage(wall_foot - radius, pixel_size))
    .mix(lip_color(at), coverage(wall_top - radius, pixel_size))
    .mix(counter_color(at), coverage(lip_edge - radius, pixel_size))
}

fn floor_color(radius: F32) -> Rgb {
  rgb(0.075, 0.083, 0.1) * (0.85 + noise(vec2(radius * 130, 0)) * 0.3)
}

// The wall was spun on a lathe, so it has fine rings, and they smear the lamp into a spoke.
fn wall_color(at: Vec2) -> Rgb {
  (radius, facing) = (at.length(), -at.normalize_or_zero().dot(toward_lamp))
  height = saturate((radius - wall_foot) / (wall_top - wall_foot))
  rings = noise(vec2(radius * 260, 0)) * 0.14 + noise(vec2(radius * 60, 5)) * 0.08
  shine = facing.powi(8) * (0.3 + facing * 0.14)
  under_lip = smoothstep(1, 0.8 + facing * 0.12, height) * 0.5 + 0.5
  rgb(0.3, 0.33, 0.38)
    * ((0.62 + facing * 0.16 + rings + shine) * mix(0.5, 1.15, height) * under_lip)
}

// The lip is rolled over, and enameled in red.
fn lip_color(at: Vec2) -> Rgb {
  across = ((at.length() - wall_top) / (lip_edge - wall_top) * 2 - 1).clamp(-1, 1)
  enamel = rgb(0.5, 0.025, 0.03) * (1 - across.powi(4) * 0.6)
  light.shade_paint(enamel, at.normalize_or_zero() * across, 0.8)
}

// The counter is made of boards that were once painted blue.
fn counter_color(at: Vec2) -> Rgb {
  board = at.y * 2.1 + 0.5
  seam = smoothstep(0, 0.02, 0.5 - (shading.fract(board) - 0.5).abs()) * 0.55 + 0.45
  along = at.x + shading.floor(board) * 7.3
  wood = noise(vec2(along * 1.3, at.y * 60 + noise(vec2(along * 2, at.y * 5)) * 3)) * 0.25
    + noise(vec2(along * 0.4, at.y * 9)) * 0.3
  lamp = 1 / (1 + (at - toward_lamp * 0.7).length_squared() * 0.13)
  shadow = smoothstep(lip_edge - 0.12, lip_edge + 0.16, (at + toward_lamp * 0.07).length())
  rgb(0.022, 0.062, 0.088) * ((0.75 + wood) * seam * lamp * mix(0.25, 1, shadow))
}
