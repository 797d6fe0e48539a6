// The page: it passes the viewer's wishes to the world, and draws the world on each frame.
import browser
import gpu
import graphics
import shading { Vec2, vec2 }
import site
import ./drawing/scene { Scene }
import ./world { World }

const config = site.Config { wasm: ["site/src/painting"] }

// A slow machine or a hidden tab slows the world down, and doesn't make it jump.
const longest_frame = 0.05

var screen: HTMLCanvasElement? = none
var has_gpu: Bool? = none
var pressed_at: Vec2? = none

fn place_of(event: PointerEvent) -> Vec2 {
  camera = scene.camera_for(F32(event.width), F32(event.height))
  camera.top_left + vec2(F32(event.x), F32(event.y)) * (camera.size.y / F32(max(event.height, 1.0)))
}

// A browser may take its GPU away, as after a long sleep, and then have none for a while.
task find_gpu {
  loop {
    @has_gpu = await gpu.start()
    if @has_gpu == true {
      await gpu.lost()
      @has_gpu = none
    }

    await sleep(2s)
  }
}

task play {
  run while @has_gpu == true and @screen is some(canvas)

  var world = World(1)
  drawn = Scene()
  var last_frame = await Window.next_frame()
  loop {
    now = await Window.next_frame()
    seconds = F32(min((now - last_frame) / 1000.0, longest_frame))
    last_frame = now
    if @pressed_at.take() is some(at) { world.drip(at) }
    world.step(seconds)
    graphics.resize_to_display(canvas)
    drawn.draw(canvas, world)
  }
}

view Page() {
  <main>
    <canvas
      role="img"
      aria-label="A round card on a turntable, inside a splash guard. Press on it to drip paint."
      on.mount={@screen = element}
      on.pointerdown={@pressed_at = place_of(event)}
    ></canvas>
    if @has_gpu == false { <p>"This page needs WebGPU."</p> }
  </main>
}
