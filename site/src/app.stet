// The page: it passes the viewer's wishes to the world, and draws the world on each frame.
import browser
import gpu
import graphics
import site
import ./drawing/scene { Scene }
import ./page/counts { Counts }
import ./page/panel { Panel }
import ./page/stage { Stage }
import ./rules/card { Tally }
import ./setup { Setup }
import ./viewing { Viewing }
import ./world { World }

const config = site.Config { wasm: ["site/src/painting"] }

// A slow machine or a hidden tab slows the world down, and doesn't make it jump.
const longest_frame = 0.034

// Numbers that changed on every frame couldn't be read.
const ms_between_counts = 200.0

var has_gpu: Bool? = none
var setup = Setup {}
var viewing = Viewing {}
var tally = Tally {}

// A browser may take its GPU away, as after a long sleep, and then have none for a while.
task find_gpu {
  loop {
    @has_gpu = await gpu.start()
    if @has_gpu == true {
      await gpu.lost()
      @has_gpu = none
    }

    await sleep(2s)
  }
}

task play {
  run while @has_gpu == true and stage.screen is some(canvas)

  var world = World(1, @setup)
  drawn = Scene()
  var last_frame = await Window.next_frame(), last_count = last_frame
  loop {
    now = await Window.next_frame()
    seconds = F32(min((now - last_frame) / 1000.0, longest_frame))
    last_frame = now
    world.step(seconds, @setup, @viewing, stage.take_hand())
    if now - last_count >= ms_between_counts {
      (@tally, last_count) = (world.painting.tally(), now)
    }

    graphics.resize_to_display(canvas)
    drawn.draw(canvas, world, @setup)
  }
}

view Page() {
  <main class="booth dark">
    <Stage>
      if @has_gpu == false { <p role="alert">"This page needs WebGPU."</p> }
    </Stage>
    <Panel setup={edit @setup} viewing={edit @viewing}><Counts tally={@tally}/></Panel>
  </main>
}
