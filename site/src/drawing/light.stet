// The lamp that everything is lit by. It hangs above the top left of the screen.
import shading { Rgb, Vec2, gray, saturate, smoothstep, vec2 }

pub const toward_lamp: Vec2 = vec2(-0.6, -0.8)

// How paint looks where its surface leans by `lean`, which points downhill. `gloss` runs from 0
// for dry paint to 1 for wet.
pub fn shade_paint(color: Rgb, lean: Vec2, gloss: F32) -> Rgb {
  facing = lean.dot(toward_lamp) / (1 + lean.length())
  glint = smoothstep(0.3, 0.08, (lean - toward_lamp * 0.46).length())
  bounce = smoothstep(0.3, 0.1, (lean + toward_lamp * 0.6).length())
  lit = color * (1 + facing * 0.55 - saturate(lean.length()) * 0.12)
  lit.mix(gray(1.1), glint * (0.03 + gloss * 0.7) + bounce * gloss * 0.07)
}

// How much of the lamp's shade is mirrored in wet paint, at this place on the screen. It stays
// still while the paint slides under it, and breaks up wherever the surface isn't level.
pub fn sheen(at: Vec2, lean: Vec2) -> F32 {
  mirrored = at + lean * 3 - toward_lamp * 0.3
  smoothstep(0.3, 0.12, mirrored.length()) * 0.075 + smoothstep(0.9, 0, mirrored.length()) * 0.015
}

// How much of a pixel is inside a shape, given how far outside it the pixel's center is.
pub fn coverage(outside: F32, pixel_size: F32) -> F32 { saturate(0.5 - outside / pixel_size) }
