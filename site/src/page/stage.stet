// The canvas, and the viewer's hand over it.
import browser
import shading { Vec2, vec2 }
import ../bottle { Hand }
import ../drawing/scene
import ../setup { within }
import ./parts { Drag }

pub var screen: HTMLCanvasElement? = none
var hand: Hand? = none
var drag = Drag()
pub live is_squeezing = @hand?.is_squeezing == true

// A tap can begin and end between two frames, and it still has to drip.
var unseen_press: Hand? = none

// The hand that the next frame should use.
pub fn take_hand() -> Hand? {
  if @unseen_press.take() is some(press) { Hand { ..press, is_new_squeeze: true } } else { @hand }
}

// For when the GPU is back. A tap on a card that couldn't be seen shouldn't drip now, though a
// squeeze that's still held goes on.
pub fn forget_press() { @unseen_press = none }

// For when the album opens. It would hide the end of a squeeze, so the squeeze ends now.
pub fn put_bottle_down() { (@hand, @drag, @unseen_press) = (none, Drag(), none) }

// The bottle stays over the bowl, where it can't make a mess of the counter.
const reach: F32 = 1.33

fn aim_of(event: PointerEvent) -> Vec2 {
  camera = scene.camera_for(F32(event.width), F32(event.height))
  uv = vec2(F32(event.x / max(event.width, 1.0)), F32(event.y / max(event.height, 1.0)))
  within(camera.top_left + uv * camera.size, reach)
}

fn move_to(at: Vec2) { @hand = Hand { at, is_squeezing: @is_squeezing } }

fn squeeze_at(at: Vec2) {
  @hand = Hand { at, is_squeezing: true }
  @unseen_press = @hand
}

fn let_go() { @hand = @hand.map(held => Hand { at: held.at }) }

pub view Stage(on.nudge: Vec2, children: view()) {
  // An arrow moves the bottle, or with Shift the card. Space squeezes the bottle.
  fn press_key(event: KeyEvent) {
    at = @hand?.at else Vec2.zero()
    if parts.arrow_of(event) is some(arrow) {
      event.prevent_default()
      if event.shift { on.nudge(arrow) } else { move_to(within(at + arrow * 0.04, reach)) }
    } else if event.key == " " {
      event.prevent_default()

      // The key goes on repeating even after the bottle has been taken away.
      if not event.repeat { squeeze_at(at) }
    }
  }

  <div class="stage">
    <canvas
      role="application"
      tabindex="0"
      aria-label="A round card on a turntable, inside a splash guard. Press on it to drip paint, or use the arrow keys and Space. Shift with an arrow shifts the card."
      on.mount={@screen = element}
      on.pointerdown={if @drag.begin(event) { squeeze_at(aim_of(event)) }}
      on.pointermove={if not @drag.ignores(event) { move_to(aim_of(event)) }}
      on.pointerup={if @drag.end(event) { @hand = Hand { at: aim_of(event) } }}
      on.pointercancel={if @drag.end(event) { @hand = none }}
      on.pointerleave={if @drag.end(event) { @hand = none }}
      on.keydown={press_key(event)}
      on.keyup={if event.key == " " { let_go() }}
      on.blur={let_go()}
    ></canvas>
    children()
  </div>
}
