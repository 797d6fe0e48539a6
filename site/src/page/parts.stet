// Small controls that the panel uses in several places.
import ../rules/paint { Pigment }
import ../surface

// A row of buttons, of which one is chosen.
pub view Choice<T: Copy + Equal + Owned>(label: Str, options: List<(T, Text)>, edit chosen: T) {
  <div class="segmented" role="group" aria-label={label}>
    for (option, name) in options key name {
      <button aria-pressed={option == @chosen} on.click={@chosen = option}>{name}</button>
    }
  </div>
}

// A dot of one color of paint.
pub view Dot(pigment: Pigment) {
  live hex = surface.hex_of(pigment)

  <span
    class="dot"
    style.background-color="rgb({@hex >> 16} {(@hex >> 8) & 255} {@hex & 255})"
  ></span>
}
