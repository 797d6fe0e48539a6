// The GPU, and the scene that's kept on it.
import browser
import gpu
import ../drawing/scene { Scene }
import ../setup { Setup }
import ../viewing { Viewing }
import ../world { World }
import ./stage

var drawing: Scene? = none

// While the page is first looking for a GPU, neither of these is true.
pub live has_gpu = @drawing is not none
pub var lacks_gpu = false

// A browser may take its GPU away, as after a long sleep, and then have none for a while.
task find_gpu {
  loop {
    @lacks_gpu = not await gpu.start()
    if not @lacks_gpu {
      stage.forget_press()
      @drawing = Scene()
      await gpu.lost()
      @drawing = none
    }

    await sleep(2s)
  }
}

// Does nothing while there's no GPU.
pub fn draw(canvas: HTMLCanvasElement, world: World, setup: Setup, viewing: Viewing) {
  if edit @drawing is some(drawn) { drawn.draw(canvas, world, setup, viewing) }
}
