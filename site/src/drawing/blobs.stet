// Draws paint that's off the card, as teardrops.
import gpu
import graphics { RenderPass }
import shading { Quad, Rgb, Rgba, Vec2, mix, saturate }
import ./light

// A round head that tapers to a round tail. `bulge` is how steeply its sides slope.
pub data Blob {
  head: Vec2,
  tail: Vec2,
  radius: F32,
  tail_radius: F32,
  color: Rgb,
  bulge: F32 = 0.8,
  opacity: F32 = 1,
}

pub fn draw(edit pass: RenderPass, blobs: List<Blob>, pixel_size: F32) {
  pass.draw_quads(
    gpu.Buffer.of(blobs),
    :alpha,
    blob => Quad.stroke(blob.head, blob.tail, max(blob.radius, blob.tail_radius) + pixel_size),
    (pixel, blob) => blob.color_at(pixel.position_2d(), pixel_size),
  )
}

fn Blob.color_at(self, at: Vec2, pixel_size: F32) -> Rgba {
  span = @tail - @head
  along = saturate((at - @head).dot(span) / max(span.length_squared(), 1e-9))
  (offset, radius) = (at - @head - span * along, mix(@radius, @tail_radius, along))
  lit = light.shade_paint(@color, offset * (@bulge / radius), 1)
  lit.with_alpha(light.coverage(offset.length() - radius, pixel_size) * @opacity)
}
