// A browser makes no click of a second finger's tap, so these sections make their own.
import browser
import ./stage

// A section whose buttons and switches can be tapped while the bottle is being squeezed.
pub view Tappable(children: view()) {
  // The control that each finger has landed on.
  var pressed = Map<Int, HTMLElement>()

  fn land(event: PointerEvent) {
    raw = browser.event_of(event.handle) else return
    is_second = stage.is_squeezing or raw.as<browser.PointerEvent>()?.is_primary == false
    if event.touch and is_second and control_of(raw) is some(control) {
      @pressed[event.id] = control
    }
  }

  fn lift(event: PointerEvent) {
    control = @pressed.swap_remove(event.id) else return
    box = control.get_bounding_client_rect()
    if box.left <= event.client_x <= box.right and box.top <= event.client_y <= box.bottom {
      // A click on a switch's label would take the focus from the card, and so end the squeeze.
      await (control.as<HTMLLabelElement>()?.control else control).click()
    }
  }

  <section
    on.pointerdown={land(event)}
    on.pointerup={await lift(event)}
    on.pointercancel={_ = @pressed.swap_remove(event.id)}
    on.mount={element.on_touchstart(touch => forgo_click(touch))}
  >
    children()
  </section>
}

// Beside a mouse or a key, the browser would click as well, and take the focus from the card.
fn forgo_click(touch: Event) {
  if stage.is_squeezing and control_of(touch) is not none { touch.prevent_default() }
}

fn control_of(event: Event) -> HTMLElement? {
  try (try event.target_element).closest("button, label")?.as<HTMLElement>()
}
