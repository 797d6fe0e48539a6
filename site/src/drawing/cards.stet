// Draws a card and its shadow, on the turntable or on the counter.
import gpu
import graphics { RenderPass }
import shading { Quad, Rgba, Vec2, black, direction, smoothstep }
import ../gallery { Pose }
import ./face { Face }
import ./light

pub fn draw(edit pass: RenderPass, face: Face, pose: Pose, pixel_size: F32) {
  pass.draw_quads(
    gpu.Buffer.of([pose]),
    :premultiplied,
    card => Quad.square(card.center, card.radius * 1.12),
    (pixel, card) => color_at(face, card, pixel.position_2d(), pixel_size / card.radius),
  )
}

// The card is trimmed just inside the jagged edge of its cells.
fn color_at(face: Face, pose: Pose, at: Vec2, pixel_size: F32) -> Rgba {
  from_center = (at - pose.center) / pose.radius
  shadow = smoothstep(1.07, 0.97, (from_center + light.toward_lamp * 0.04).length()) * 0.7
  inside = light.coverage(from_center.length() - 0.993, pixel_size)
  if inside == 0 { return black.with_alpha(shadow) }

  color =
    face.color_at(from_center.rotate(direction(-pose.angle)), direction(pose.angle), pixel_size)

  // The cut edge catches the light, which outlines a black card.
  edge = smoothstep(0.986, 0.993, from_center.length()) * 0.12
  black.with_alpha(shadow).mix(color.mix(shading.white, edge).opaque(), inside)
}
