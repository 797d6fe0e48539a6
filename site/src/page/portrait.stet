// A card by itself, upright, to see or to save.
import browser
import gpu
import graphics { Extent }
import widgets/toasts
import ../card_name { Name }
import ../drawing/cards
import ../picture { Picture }
import ./display

pub const small: Extent = 320
pub const large: Extent = 1024

// Once it's drawn, it outlasts losing the GPU. Give it a key if its card may change.
pub view Portrait(picture: Picture, side: Extent) {
  var canvas: HTMLCanvasElement? = none

  task paint {
    run while display.has_gpu and @canvas is some(canvas)

    pixels = await cards.portrait(picture, side)
    if canvas.get_context("2d") is some(pen) { pen.put_image_data(pixels, 0, 0) }
  }

  <canvas
    width={side}
    height={side}
    role="img"
    aria-label="A painted {picture.paper.name} card"
    on.mount={@canvas = element}
  ></canvas>
}

pub view SaveButton(picture: Picture, name: Name? = none) {
  <button
    disabled={not display.has_gpu}
    on.click={await save(picture, card_name.picture_file(name))}
  >
    "Save picture"
  </button>
}

fn save(picture: Picture, file_name: Text) {
  claim Files.download called or toasts.show called

  // Work on a GPU that's lost never ends.
  drawn = await race(
    () => await png_of(picture),
    () => {
      await gpu.lost()
      none
    },
  )

  if drawn is some(png) {
    Files.download(File([png], file_name, type: "image/png"))
  } else {
    toasts.show("Saving failed: the browser couldn't make this picture.", kind: :error)
  }
}

fn png_of(picture: Picture) -> Blob? {
  sheet = OffscreenCanvas(large, large)
  pen = try sheet.get_context("2d")
  pen.put_image_data(await cards.portrait(picture, large), 0, 0)
  await sheet.convert_to_blob(type: "image/png") catch _ { none }
}
