// Draws the world, from the counter upward.
import browser
import gpu
import graphics { Frame, RenderPass }
import shading { Camera2d, Quad, Rgba, Vec2, direction, smoothstep, vec2 }
import ../setup { Setup }
import ../world { World }
import ./booth
import ./face { Face }
import ./light { coverage }
import ./pouring
import ./splashes

// The part of the scene that a canvas of this shape shows. The whole bowl always fits.
pub fn camera_for(width: F32, height: F32) -> Camera2d {
  size = vec2(width, height) * ((booth.lip_edge + 0.035) * 2 / max(min(width, height), 1))
  Camera2d { top_left: size / -2, size }
}

// What's kept on the GPU from one frame to the next.
pub type Scene { face: Face }

pub fn Scene.new() -> Scene { Scene { face: Face() } }

pub fn Scene.draw(self, canvas: HTMLCanvasElement, world: World, setup: Setup) {
  @face.load(world.painting.picture())

  frame = Frame.new(canvas)
  camera = camera_for(F32(frame.width), F32(frame.height))
  pixel_size = camera.size.y / F32(frame.height)
  frame.render_to_screen(shading.black, (edit pass) => {
    pass.camera = camera
    pass.fill(pixel => booth.color_at(pixel.position_2d(), pixel_size))
    splashes.draw_stains(edit pass, world.spray, world.turntable, pixel_size)
    splashes.draw_droplets(edit pass, world.spray, world.turntable, pixel_size)
    draw_card(
      edit pass,
      @face,
      Pose { center: world.turntable.to_scene(Vec2.zero()), angle: world.turntable.angle },
      pixel_size,
    )
    pouring.draw(edit pass, world.bottle, setup.pigment, pixel_size)
  })
}

// Where a card lies in the scene.
data Pose { center: Vec2, radius: F32 = 1, angle: F32 }

fn draw_card(edit pass: RenderPass, face: Face, pose: Pose, pixel_size: F32) {
  pass.draw_quads(
    gpu.Buffer.of([pose]),
    :premultiplied,
    card => Quad.square(card.center, card.radius * 1.12),
    (pixel, card) => card_color(face, card, pixel.position_2d(), pixel_size),
  )
}

// The card, and the shadow that it casts. It's trimmed just inside the jagged edge of its cells.
fn card_color(face: Face, pose: Pose, at: Vec2, pixel_size: F32) -> Rgba {
  from_center = (at - pose.center) / pose.radius
  shadow = smoothstep(1.07, 0.97, (from_center + light.toward_lamp * 0.04).length()) * 0.7
  inside = coverage(from_center.length() - 0.993, pixel_size / pose.radius)
  if inside == 0 { return shading.black.with_alpha(shadow) }

  color = face.color_at(from_center.rotate(direction(-pose.angle)), direction(pose.angle))
  shading.black.with_alpha(shadow).mix(color.opaque(), inside)
}
