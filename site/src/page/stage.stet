// The canvas, and the viewer's hand over it.
import browser
import shading { Vec2, vec2 }
import ../bottle { Hand }
import ../drawing/scene
import ../setup { within }
import ./parts { Drag }

pub var screen: HTMLCanvasElement? = none
var hand: Hand? = none
var drag = Drag()
pub live is_squeezing = @hand?.is_squeezing == true

// A tap can begin and end between two frames, and it still has to drip.
var unseen_press: Hand? = none

// The hand that the next frame should use.
pub fn take_hand() -> Hand? {
  if @unseen_press.take() is some(press) { Hand { ..press, is_new_squeeze: true } } else { @hand }
}

pub fn forget_press() { @unseen_press = none }

// A dialog that opens in the middle of a squeeze would hide its end.
pub fn put_bottle_down() { (@hand, @drag, @unseen_press) = (none, Drag(), none) }

fn follow(event: PointerEvent, is_squeezing: Bool) {
  camera = scene.camera_for(F32(event.width), F32(event.height))
  uv = vec2(F32(event.x / max(event.width, 1.0)), F32(event.y / max(event.height, 1.0)))
  at = camera.top_left + uv * camera.size

  // The bottle stays over the bowl, where it can't make a mess of the counter.
  @hand = Hand { at: within(at, reach), is_squeezing }
}

const reach: F32 = 1.33

fn press(event: PointerEvent) {
  if not @drag.begin(event) { return }
  follow(event, true)
  @unseen_press = @hand
}

// The arrows move the bottle, and Space squeezes it.
fn press_key(event: KeyEvent) {
  held = @hand else Hand { at: Vec2.zero() }
  if parts.arrow_of(event) is some(arrow) {
    event.prevent_default()
    @hand = Hand { ..held, at: within(held.at + arrow * 0.04, reach) }
  } else if event.key == " " {
    event.prevent_default()

    // The key goes on repeating even after the bottle has been taken away.
    if event.repeat { return }
    @hand = Hand { at: held.at, is_squeezing: true }
    @unseen_press = @hand
  }
}

fn let_go() { @hand = @hand.map(held => Hand { at: held.at }) }

pub view Stage(on.nudge: Vec2, children: view()) {
  // With Shift, an arrow is for the card and not the bottle.
  fn hear_key(event: KeyEvent) {
    if event.shift and parts.arrow_of(event) is some(arrow) {
      event.prevent_default()
      on.nudge(arrow)
    } else {
      press_key(event)
    }
  }

  <div class="stage">
    <canvas
      role="application"
      tabindex="0"
      aria-label="A round card on a turntable, inside a splash guard. Press on it to drip paint, or use the arrow keys and Space. Shift with an arrow shifts the card."
      on.mount={@screen = element}
      on.pointerdown={press(event)}
      on.pointermove={if not @drag.ignores(event) { follow(event, @is_squeezing) }}
      on.pointerup={if @drag.end(event) { follow(event, false) }}
      on.pointercancel={if @drag.end(event) { @hand = none }}
      on.pointerleave={if @drag.end(event) { @hand = none }}
      on.keydown={hear_key(event)}
      on.keyup={if event.key == " " { let_go() }}
      on.blur={let_go()}
    ></canvas>
    children()
  </div>
}
