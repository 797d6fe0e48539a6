// Draws the bottle, and the paint that's falling from it.
import gpu
import graphics { RenderPass }
import shading { Quad, Rgb, Rgba, Vec2, black, gray, mix, saturate, smoothstep, sqrt, vec2 }
import ../bottle { Bottle }
import ../rules/paint { Pigment }
import ../surface { color_of }
import ./blobs { Blob }
import ./light { coverage }

// The tip is held above the place that it's aimed at, and the bottle lies along `axis`.
const to_tip: Vec2 = vec2(0.035, -0.085)
const axis: Vec2 = vec2(0.6, -0.8)
const length: F32 = 0.5

data Held { tip: Vec2, color: Rgb, squeeze: F32 }

pub fn draw(edit pass: RenderPass, bottle: Bottle, pigment: Pigment, pixel_size: F32) {
  blobs.draw(edit pass, falling_paint(bottle, pigment), pixel_size)
  hand = bottle.hand else return
  squeeze: F32 = if hand.is_squeezing { 1 } else { 0 }
  pass.draw_quads(
    gpu.Buffer.of([Held { tip: hand.at + to_tip, color: color_of(pigment), squeeze }]),
    :premultiplied,
    held => Quad.square(held.tip + axis * (length / 2), length),
    (pixel, held) => held.color_at(pixel.position_2d(), pixel_size),
  )
}

fn falling_paint(bottle: Bottle, pigment: Pigment) -> List<Blob> {
  var falling = bottle.falling.map(drop => {
    head = drop.dab.at + to_tip * (1 - drop.fallen)
    radius = drop.dab.radius * 0.55
    Blob {
      head,
      tail: head + to_tip * 0.3,
      radius,
      tail_radius: radius * 0.4,
      color: color_of(drop.dab.pigment),
    }
  })

  if bottle.stream_end is not none and bottle.hand is some(hand) {
    falling.push(Blob {
      head: hand.at,
      tail: hand.at + to_tip,
      radius: 0.009,
      tail_radius: 0.006,
      color: color_of(pigment),
    })
  }

  falling
}

fn Held.color_at(self, at: Vec2, pixel_size: F32) -> Rgba {
  from_tip = at - @tip
  (along, across) = (from_tip.dot(axis), from_tip.dot(axis.perpendicular()))
  half_width = @half_width(along)
  inside = coverage(max(across.abs() - half_width, max(-along, along - length)), pixel_size)
  bulge = (across / max(half_width, 0.001)).clamp(-1, 1)

  // The nozzle and the ribbed cap are white, though paint shows at the tip.
  is_plastic = smoothstep(0.02, 0.035, along) * coverage(along - 0.165, pixel_size)
  ribs = smoothstep(0.11, 0.12, along) * (bulge * 19).sin() * 0.12
  color = (@color + gray(0.012)).mix(gray(0.74 + ribs), is_plastic) * (1 - bulge.powi(4) * 0.45)
  lit = light.shade_paint(color, axis.perpendicular() * bulge - axis * -0.13, 0.75)
  black.with_alpha(@shadow_at(at)).mix(lit.opaque(), inside)
}

// The bottle's outline: a tapered nozzle, a cap, and a body that narrows where it's squeezed.
fn Held.half_width(self, along: F32) -> F32 {
  if along < 0.115 { return mix(0.007, 0.024, saturate(along / 0.115)) }
  if along < 0.165 { return 0.045 }
  shoulder = sqrt(saturate((along - 0.15) / 0.06))
  base = sqrt(sqrt(saturate((length - along) / 0.035)))
  waist = 1 - @squeeze * 0.15 * smoothstep(0.13, 0, (along - 0.34).abs())
  0.074 * shoulder * base * waist
}

// The shadow starts where the paint will land, which helps in aiming.
fn Held.shadow_at(self, at: Vec2) -> F32 {
  from_aim = at - (@tip - to_tip)
  along = saturate(from_aim.dot(vec2(0.88, -0.47)) / (length * 0.9))
  distance = (from_aim - vec2(0.88, -0.47) * (along * length * 0.9)).length()
  0.3 * smoothstep(0.012 + along * 0.09, along * 0.01, distance)
}
