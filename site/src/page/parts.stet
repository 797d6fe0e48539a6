// Small controls that the panel uses in several places.
import shading { Vec2, vec2 }
import ../rules/paint { Pigment }
import ../surface

// The way that an arrow key points.
pub fn arrow_of(event: KeyEvent) -> Vec2? {
  match event.key {
    "ArrowLeft" => vec2(-1, 0)
    "ArrowRight" => vec2(1, 0)
    "ArrowUp" => vec2(0, -1)
    "ArrowDown" => vec2(0, 1)
    else => none
  }
}

// The pointer that's dragging something, if one is. The others are ignored until it lets go.
pub type Drag { pub readonly pointer: Int? = none }

pub fn Drag.new() -> Drag { Drag {} }

pub fn Drag.ignores(self, event: PointerEvent) -> Bool {
  @pointer is not none and @pointer != event.id
}

// Returns whether this press begins a drag, which only the main button can.
pub fn Drag.begin(edit self, event: PointerEvent) -> Bool {
  if event.button != 0 or @ignores(event) { return false }
  @pointer = event.id
  true
}

// Returns false if the drag is another pointer's, and goes on.
pub fn Drag.end(edit self, event: PointerEvent) -> Bool {
  if @ignores(event) { return false }
  @pointer = none
  true
}

// A row of buttons, of which one is chosen.
pub view Choice<T: Copy + Equal + Owned>(
  label: Str,
  options: List<(T, Text)>,
  chosen: T,
  on.choose: T,
) {
  <div class="segmented" role="group" aria-label={label}>
    for (option, name) in options key name {
      <button aria-pressed={option == chosen} on.click={on.choose(option)}>{name}</button>
    }
  </div>
}

pub view Switch(label: Str, edit is_on: Bool) {
  <label><input type="checkbox" role="switch" checked={edit @is_on}/>{label}</label>
}

// A dot of one color of paint.
pub view Dot(pigment: Pigment) {
  live hex = surface.hex_of(pigment)

  <span
    class="dot"
    style.background-color="rgb({@hex >> 16} {(@hex >> 8) & 255} {@hex & 255})"
  ></span>
}
