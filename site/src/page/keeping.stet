// Stores a card in the album, and says how that went.
import widgets/toasts
import ../kept { Kept }
import ../shelf { Outcome }

// It's given none if there was no painted card to keep.
pub action store(card: Kept?) {
  queue if running

  if card is some(kept) {
    // Copying the card has taken this frame's time, so let the next be drawn before packing it.
    await sleep(40ms)
    await shelf.add(kept, outcome => announce(outcome))
  } else {
    toasts.show("There's no paint on this card to keep.")
  }
}

fn announce(outcome: Outcome) {
  match outcome {
    :stored => {
      toasts.show("Kept in the album.", kind: :success)
      shelf.protect()
    }
    :full => toasts.show("The album is full. Remove a card to keep another.", kind: :warning)
    :failed => toasts.show("Keeping failed: the browser couldn't store this card.", kind: :error)
  }
}
