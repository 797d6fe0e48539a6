// Where a kept card's name is typed.
import ../card_name { Name, most_characters }
import ./album

// `card` is its key. While `typed` is none, the field follows the stored name.
pub view NameForm(card: Str, name: Name?, edit typed: Text?) {
  var refused: Text? = none
  live is_too_long = @typed is not none and @typed == @refused

  fn save() {
    text = @typed else return
    wanted = card_name.from_typed(text) catch _ {
      @refused = text
      return
    }

    // More may have been typed meanwhile.
    if await album.rename(card, wanted) and @typed == text { @typed = none }
  }

  <form class="naming" on.submit={await save()}>
    <label>
      "Name"
      <input
        dir="auto"
        autocomplete="off"
        enterkeyhint="done"
        aria-invalid={@is_too_long}
        value={@typed else name else ""}
        on.input={@typed = value}
      />
    </label>
    <button>"Save name"</button>
    if @is_too_long {
      <p class="danger" role="alert">"A name can have up to {most_characters} characters."</p>
    }
  </form>
}
