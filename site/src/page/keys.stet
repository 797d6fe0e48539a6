// The keyboard's shortcuts.
import widgets/dialog
import widgets/shortcuts { Command }
import ../rules/paint { Pigment }
import ../setup { Setup, most_rpm }
import ../viewing { Viewing }

type Action =
  | pick(Pigment)
  | thickness
  | spout
  | faster
  | slower
  | reverse
  | steady
  | fade
  | pause
  | ask(Request)

// What a key can ask of the page, apart from working a control.
pub type Request = keep | album

var listener = shortcuts.Listener()

fn commands() -> List<Command<Action>> {
  colors = Pigment.all.map(pigment => command("{Int(pigment) + 1}", pigment.label, :pick(pigment)))
  colors + [
    command("t", "Thin or thick", :thickness),
    command("d", "Drops or stream", :spout),
    command("x", "Faster", :faster),
    command("z", "Slower", :slower),
    command("r", "Reverse", :reverse),
    command("s", "Steady view", :steady),
    command("f", "Fade dry paint", :fade),
    command("p", "Pause", :pause),
    command("k", "Keep this card", :ask(:keep)),
    command("a", "Album", :ask(:album)),
  ]
}

fn command(keys: shortcuts.Keys, label: Str, id: Action) -> Command<Action> {
  Command { id, label, keys }
}

pub fn press(event: KeyEvent, edit setup: Setup, edit viewing: Viewing) -> Request? {
  chosen = try @listener.press(event, commands())
  match chosen {
    :pick(pigment) => setup.pigment = pigment
    :thickness => setup.body = if setup.body == :thin { :thick } else { :thin }
    :spout => setup.spout = if setup.spout == :drops { :stream } else { :drops }
    :faster => setup.rpm = min(setup.rpm + 6, most_rpm)
    :slower => setup.rpm = max(setup.rpm - 6, 0)
    :reverse => setup.is_reversed = not setup.is_reversed
    :steady => viewing.is_steady = not viewing.is_steady
    :fade => viewing.fades_dry = not viewing.fades_dry
    :pause => viewing.pause_or_resume()

    // A key that's held down would fill the album.
    :ask(request) => if not event.repeat { return request }
  }

  none
}

pub view KeysButton() {
  var is_open = false

  <button class="ghost small" on.click={@is_open = true}>"Keys"</button>
  if @is_open {
    <dialog.Dialog aria-label="Keys" on.close={@is_open = false}>
      <p>
        "While the card has the focus, the arrows move the bottle and Space squeezes it. "
        "Shift with an arrow shifts the card."
      </p>
      <shortcuts.Sheet commands={commands()}/>
      <button on.click={@is_open = false}>"Close"</button>
    </dialog.Dialog>
  }
}
