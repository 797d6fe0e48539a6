// Draws the world, from the counter upward.
import browser
import graphics { Frame }
import shading { Camera2d, vec2 }
import ../gallery { Gallery }
import ../setup { Setup }
import ../viewing { Viewing }
import ../world { World }
import ./booth
import ./cards
import ./face { Face }
import ./pouring
import ./splashes

// The part of the scene that a canvas of this shape shows. The whole bowl always fits.
pub fn camera_for(width: F32, height: F32) -> Camera2d {
  size = vec2(width, height) * ((booth.lip_edge + 0.035) * 2 / max(min(width, height), 1))
  Camera2d { top_left: size / -2, size }
}

// What's kept on the GPU from one frame to the next: the face of the card on the turntable, and
// those of the finished cards, by their numbers.
pub type Scene { face: Face, finished: Map<Size, Face> = Map() }

pub fn Scene.new() -> Scene { Scene { face: Face() } }

pub fn Scene.draw(
  edit self,
  canvas: HTMLCanvasElement,
  world: World,
  setup: Setup,
  viewing: Viewing,
) {
  @face.load(world.card_picture(viewing), viewing.fades_dry)
  @load_finished(world.gallery)

  graphics.resize_to_display(canvas)
  frame = Frame.new(canvas)
  camera = camera_for(F32(frame.width), F32(frame.height))
  pixel_size = camera.size.y / F32(frame.height)
  frame.render_to_screen(shading.black, (edit pass) => {
    pass.camera = camera
    pass.fill(pixel => booth.color_at(pixel.position_2d(), pixel_size))
    splashes.draw_stains(edit pass, world.spray, world.turntable, pixel_size)
    splashes.draw_droplets(edit pass, world.spray, world.turntable, pixel_size)
    cards.draw(edit pass, @face, world.card_pose(), pixel_size)
    for card in world.gallery.cards {
      finished_face = @finished.get(card.number) else panic("it was loaded above")
      cards.draw(edit pass, finished_face, card.pose(camera.size / 2, booth.lip_edge), pixel_size)
    }

    pouring.draw(edit pass, world.bottle, setup.pigment, pixel_size)
  })
}

fn Scene.load_finished(edit self, gallery: Gallery) {
  @finished.retain((number, _) => gallery.cards.any(card => card.number == number))
  for card in gallery.cards {
    if not @finished.has(card.number) { @finished[card.number] = Face.still(card.picture) }
  }
}
