// Draws a card and its shadow, on the turntable or on the counter, or by itself for the album.
import browser
import gpu
import graphics { RenderPass }
import shading { Quad, Rgb, Rgba, Vec2, black, direction, smoothstep, vec2 }
import ../gallery { Pose }
import ../picture { Picture }
import ./face { Face }
import ./light

pub fn draw(edit pass: RenderPass, face: Face, pose: Pose, pixel_size: F32) {
  pass.draw_quads(
    gpu.Buffer.of([pose]),
    :premultiplied,
    card => Quad.square(card.center, card.radius * 1.12),
    (pixel, card) => color_at(face, card, pixel.position_2d(), pixel_size / card.radius),
  )
}

// The card is trimmed just inside the jagged edge of its cells.
const trim: F32 = 0.993

fn color_at(face: Face, pose: Pose, at: Vec2, pixel_size: F32) -> Rgba {
  from_center = (at - pose.center) / pose.radius
  shadow = smoothstep(1.07, 0.97, (from_center + light.toward_lamp * 0.04).length()) * 0.7
  inside = light.coverage(from_center.length() - trim, pixel_size)
  if inside == 0 { return black.with_alpha(shadow) }

  color =
    face.color_at(from_center.rotate(direction(-pose.angle)), direction(pose.angle), pixel_size)
  black.with_alpha(shadow).mix(with_edge(color, from_center).opaque(), inside)
}

// The cut edge catches the light, which outlines a black card.
fn with_edge(color: Rgb, from_center: Vec2) -> Rgb {
  color.mix(shading.white, smoothstep(0.986, trim, from_center.length()) * 0.12)
}

// A square that an upright card fills, with clear corners.
pub fn portrait(picture: Picture, side: graphics.Extent) -> ImageData {
  (face, pixel_size) = (Face.still(picture), 2 * trim / F32(side))
  square = graphics.create_writable_texture(side, side)
  square.fill((x, y) => {
    at = (vec2(F32(x), F32(y)) + 0.5) * pixel_size - trim
    inside = light.coverage(at.length() - trim, pixel_size)
    if inside == 0 { return shading.transparent }
    with_edge(face.color_at(at, direction(0), pixel_size), at).with_alpha(inside)
  })

  ImageData(Uint8ClampedArray(Uint32Array(await square.read()).buffer), side)
}
