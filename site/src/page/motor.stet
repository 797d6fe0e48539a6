// The turntable's controls: its speed, its direction and where the card sits on it.
import icons { Icon }
import shading { Vec2, vec2 }
import ../setup { Setup, most_rpm, most_shift, speed_in_words }
import ./parts { Drag }
import ./taps { Tappable }

pub view Motor(edit setup: Setup) {
  live percent = (@setup.shift.length() * 100).to_fixed(0)

  <Tappable>
    <h2>"Turntable"</h2>
    <div class="motor">
      <div class="stack">
        <p id="speed">{speed_in_words(@setup.rpm, @setup.is_reversed)}</p>
        <input type="range" aria-label="Speed" min="0" max={most_rpm} value={edit @setup.rpm}/>
        <div class="pair">
          <button on.click={@setup.is_reversed = not @setup.is_reversed}>
            <Icon name={if @setup.is_reversed { icons.rotate_cw } else { icons.rotate_ccw }}/>
            "Reverse"
          </button>
          <button disabled={@setup.shift == Vec2.zero()} on.click={@setup.shift = Vec2.zero()}>
            <Icon name={icons.crosshair}/>
            "Center"
          </button>
        </div>
      </div>
      <div class="shift">
        <ShiftPad
          shift={@setup.shift}
          on.move={@setup.shift_to(value)}
          on.nudge={@setup.nudge(value)}
        />
        <small id="shift">
          if @percent == "0" { "Drag to shift" } else { "{@percent}% off center" }
        </small>
      </div>
    </div>
  </Tappable>
}

// The knob's center can go this share of the pad's width from the middle.
const travel: F32 = 0.3

// A small turntable, with a knob for the card.
view ShiftPad(shift: Vec2, on.move: Vec2, on.nudge: Vec2) {
  var drag = Drag()
  live knob = shift * (travel / most_shift * 100) + 50

  fn follow(event: PointerEvent) {
    uv = vec2(F32(event.x / max(event.width, 1.0)), F32(event.y / max(event.height, 1.0)))
    on.move((uv - 0.5) * (most_shift / travel))
  }

  fn nudge(event: KeyEvent) {
    if parts.arrow_of(event) is some(arrow) {
      event.prevent_default()
      on.nudge(arrow)
    }
  }

  <div
    class="pad"
    role="application"
    tabindex="0"
    aria-label="Shift the card, by dragging or with the arrow keys"
    on.pointerdown={if @drag.begin(event) { follow(event) }}
    on.pointermove={if @drag.pointer == event.id { follow(event) }}
    on.pointerup={_ = @drag.end(event)}
    on.pointercancel={_ = @drag.end(event)}
    on.keydown={nudge(event)}
  >
    <span style.left="{@knob.x}%" style.top="{@knob.y}%"></span>
  </div>
}
