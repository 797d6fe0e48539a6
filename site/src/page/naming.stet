// Where a kept card's name is typed.
import ../card_name { most_characters }
import ./album { KeptCard }

// While `typed` is none, the field follows the stored name.
pub view NameForm(card: KeptCard, edit typed: Text?) {
  var refused: Text? = none
  live is_too_long = @typed is not none and @typed == @refused

  fn save() {
    text = @typed else return
    wanted = card_name.from_typed(text) catch _ {
      @refused = text
      return
    }

    // More may have been typed meanwhile.
    if await album.rename(card.key, wanted) and @typed == text { @typed = none }
  }

  // The message is above the field, since below it would be off a phone's screen.
  <form class="naming" on.submit={await save()}>
    <div class="row">
      <label for="name">"Name"</label>
      if @is_too_long {
        <p class="danger" role="alert">"A name can have up to {most_characters} characters."</p>
      }
    </div>
    <input
      id="name"
      dir="auto"
      autocomplete="off"
      enterkeyhint="done"
      aria-invalid={@is_too_long}
      value={@typed else card.name else ""}
      on.input={@typed = value}
    />
    <button>"Save name"</button>
  </form>
}
