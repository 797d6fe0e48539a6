// The page: it passes the viewer's wishes to the world, and draws the world on each frame.
import browser
import router
import site
import widgets/dialog
import widgets/toasts
import ./bottle { Hand }
import ./kept { Kept }
import ./page/album
import ./page/album_pages { Album }
import ./page/counts { Counts }
import ./page/display
import ./page/keeping
import ./page/keys
import ./page/panel { Panel }
import ./page/stage { Stage }
import ./picture { Paper }
import ./rules/card { Tally }
import ./setup { Setup }
import ./shelf
import ./viewing { Viewing }
import ./world { World }

const config = site.Config { wasm: ["site/src/painting"] }

// Nothing writes to the album but keeping a card, naming one, and the one action that asks before
// removing one.
claim never uses Storage.set except [shelf.add, shelf.protect, shelf.set_name, shelf.remove]
claim never uses shelf.set_name except [album.rename, shelf.remove]
claim never uses shelf.remove except [album.ask_to_remove]

// A slow machine or a hidden tab slows the world down, and doesn't make it jump.
const longest_frame = 0.034

// Numbers that changed on every frame couldn't be read.
const ms_between_counts = 200.0

// The attendant has already begun when the page opens, so that there's something to see.
const head_start_frames = 215

var setup = Setup {}
var viewing = Viewing {}
var tally = Tally {}
var has_viewers_card = false

// Only the frame loop can reach the world, so what's asked of it waits here until the next frame.
type Wish = new_card(Paper) | keep(Setup) | show_counter | put_back(Kept)
var wishes: List<Wish> = []
var has_world = false
live is_keeping = keeping.store.running or @wishes.any(wish => wish is :keep(_))

// Someone who has asked for less motion starts with a clean card, and no attendant.
var is_attended = not Window.matches_media("(prefers-reduced-motion: reduce)")
var remark = ""

// The world waits while the album hides it, and while there's no GPU, so that the painting is still
// there when one comes back. World.wait says how those differ from a pause.
task play {
  run while stage.screen is some(canvas)

  while not display.has_gpu { await sleep(20ms) }

  var world = World(u16(Random.below(65_536)), @setup)
  @has_world = true
  grant_wishes(edit world)
  if @is_attended {
    for _ in 0..head_start_frames { advance(edit world, F32(longest_frame), none) }
  }

  var last_frame = await Window.next_frame(), last_count = last_frame - ms_between_counts
  loop {
    now = await Window.next_frame()
    seconds = F32(min((now - last_frame) / 1000.0, longest_frame))
    last_frame = now
    grant_wishes(edit world)
    if display.has_gpu and not album.is_open {
      advance(edit world, seconds, stage.take_hand())
      display.draw(canvas, world, @setup, @viewing)
    } else {
      world.wait()
    }

    // The panel is left just as it was behind the album.
    if not album.is_open and now - last_count >= ms_between_counts {
      (@tally, last_count) = (world.painting.tally(), now)
    }
  }
}

task ask_before_losing_cards {
  run while @has_viewers_card or @is_keeping

  await router.ask_before_leaving("Leave, and lose your paintings?")
}

fn keep() {
  if @has_world { @wishes.push(:keep(@setup)) } else { keeping.store(none) }
}

fn open_album() {
  stage.put_bottle_down()
  @wishes.push(:show_counter)
  album.open()
}

fn press(event: KeyEvent) {
  if album.is_open { return }
  match keys.press(event, edit @setup, edit @viewing) {
    some(:keep) => keep()
    some(:album) => open_album()
    none => {}
  }
}

fn grant_wishes(edit world: World) {
  if @wishes.is_empty() { return }
  for wish in replace(edit @wishes, []) {
    match wish {
      :new_card(paper) => {
        world.change_card(paper)
        @is_attended = false
      }
      :keep(chosen) => keeping.store(world.keep(chosen, Clock.now()))
      :show_counter => album.show_counter(world.gallery.cards)
      :put_back(card) => {
        if not world.put_back(card, edit @setup, edit @viewing) {
          panic("the album has checked it")
        }

        (@is_attended, @tally) = (false, world.painting.tally())
        album.close()
      }
    }
  }
}

fn advance(edit world: World, seconds: F32, hand: Hand?) {
  world.set_attended(@is_attended, @setup)
  world.step(seconds, edit @setup, @viewing, hand)
  @is_attended = world.attendant is not none
  @has_viewers_card = world.has_viewers_card()
  @remark = world.attendant?.saying else ""
}

view Page() {
  <main class="booth dark" on.keydown={press(event)}>
    <Stage on.nudge={@setup.nudge(value)}>
      if display.lacks_gpu { <p role="alert">"This page needs WebGPU."</p> }
    </Stage>
    <Panel
      is_attended={edit @is_attended}
      remark={@remark}
      setup={edit @setup}
      viewing={edit @viewing}
      on.new_card={@wishes.push(:new_card(value))}
      on.keep={keep()}
      on.album={open_album()}
    >
      <Counts tally={@tally}/>
    </Panel>
    if album.is_open {
      <Album on.put_back={@wishes.push(:put_back(value))}/>
    }
    <dialog.ConfirmDialog/>
    <toasts.ToastList/>
  </main>
}
