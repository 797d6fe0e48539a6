// Draws paint that's off the card, as teardrops.
import gpu
import graphics { RenderPass }
import shading { Quad, Rgb, Rgba, Vec2, mix, saturate, smoothstep }
import ./light

// A round head that tapers to a round tail. `bulge` is how steeply its sides slope.
pub data Blob {
  head: Vec2,
  tail: Vec2,
  radius: F32,
  tail_radius: F32,
  color: Rgb,
  bulge: F32 = 0.8,
  opacity: F32 = 1,
}

pub fn draw(edit pass: RenderPass, blobs: List<Blob>, pixel_size: F32) {
  pass.draw_quads(
    gpu.Buffer.of(blobs),
    :alpha,
    blob => Quad.stroke(blob.head, blob.tail, max(blob.radius, blob.tail_radius) + pixel_size),
    (pixel, blob) => blob.color_at(pixel.position_2d(), pixel_size),
  )
}

fn Blob.color_at(self, at: Vec2, pixel_size: F32) -> Rgba {
  (from_head, span) = (at - @head, @tail - @head)
  along = saturate(from_head.dot(span) / max(span.length_squared(), 1e-9))
  from_tail = from_head - span * along
  tail_width = mix(max(@radius * 0.6, @tail_radius), @tail_radius, along)
  outside = min(from_head.length() - @radius, from_tail.length() - tail_width)

  // The head is a dome, which runs smoothly into the ridge of the tail.
  lean = (from_head / @radius).mix(
    from_tail / tail_width,
    smoothstep(0.6, 1.3, along * span.length() / @radius),
  )
  light.shade_paint(@color, lean * @bulge, 0.8)
    .with_alpha(light.coverage(outside, pixel_size) * @opacity)
}
