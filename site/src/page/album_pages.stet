// The album's list, and the pages that are laid over it to show one or two cards large.
import locale
import widgets/dialog
import widgets/toasts
import ../card_name { Name }
import ../gallery { Finished }
import ../kept { Kept }
import ../shelf
import ./album { KeptCard }
import ./album_list { AlbumList, Chosen }
import ./captions { Caption, CardName, whose }
import ./counts { Counts }
import ./display
import ./naming { NameForm }
import ./portrait { Portrait, SaveButton }

pub view Album(on.put_back: Kept) {
  var chosen: Chosen? = none

  fn go_back() { @chosen = none }

  <AlbumList chosen={edit @chosen}/>

  // Another tab may remove a card while it's shown here, and then its page goes too.
  match @chosen {
    some(:kept(key)) => if album.kept_card(key) is some(card) {
      <KeptPage key={key} card={card} on.put_back={await on.put_back(value)} on.close={go_back()}/>
    }
    some(:pair(one, other)) => {
      if album.kept_card(one) is some(left) and album.kept_card(other) is some(right) {
        <PairPage left={left} right={right} on.close={go_back()}/>
      }
    }
    some(:finished(number)) => if album.counter_card(number) is some(card) {
      <FinishedPage key={number} card={card} on.close={go_back()}/>
    }
    none => {}
  }
}

view Overleaf(title: Str, note: Str, name: Name? = none, on.close, children: view(), ...dialog) {
  <dialog.Dialog class="album overleaf" aria-label={name else title} on.close={on.close()} ...>
    <header>
      <CardName name={name}/>
      <h2>{title}</h2>
      <p class="muted">{note}</p>
      <button on.click={on.close()}>"Back"</button>
    </header>
    children()
  </dialog.Dialog>
}

view KeptPage(card: KeptCard, on.put_back: Kept, on.close) {
  var typed: Text? = none

  // Escape only closes the page if there's nothing to drop.
  fn drop_typing(event: KeyEvent) {
    if @typed is not none { event.prevent_default() }
    @typed = none
  }

  fn put_back() {
    if await shelf.unpack(card.summary.packed) is some(kept) {
      await on.put_back(kept)
    } else {
      toasts.show("The browser couldn't open this card.", kind: :error)
    }
  }

  <Overleaf
    name={card.name}
    title={card.summary.speed}
    note="Kept {locale.date_time(card.summary.at)}"
    on.close={on.close()}
    on.keydown.escape={drop_typing(event)}
  >
    <section class="large">
      <Portrait picture={card.summary.picture} side={portrait.large}/>
      <div class="details">
        <Counts tally={card.summary.tally}/>
        <div class="row">
          <button class="primary" disabled={not display.has_gpu} on.click={await put_back()}>
            "Put on the turntable"
          </button>
          <SaveButton picture={card.summary.picture} name={card.name}/>
          <button class="ghost" on.click={album.ask_to_remove(card.key)}>"Remove"</button>
        </div>
        <NameForm card={card} typed={edit @typed}/>
      </div>
    </section>
  </Overleaf>
}

view PairPage(left: KeptCard, right: KeptCard, on.close) {
  <Overleaf title="Side by side" note="" on.close={on.close()}>
    <section class="both">
      <Figure card={left}/>
      <Figure card={right}/>
      <Counts title="On the left" tally={left.summary.tally}/>
      <Counts title="On the right" tally={right.summary.tally}/>
    </section>
  </Overleaf>
}

view Figure(card: KeptCard) {
  <figure>
    <Portrait picture={card.summary.picture} side={portrait.large}/>
    <figcaption><Caption card={card}/></figcaption>
  </figure>
}

view FinishedPage(card: Finished, on.close) {
  <Overleaf title="On the counter" note={whose(card)} on.close={on.close()}>
    <section class="large">
      <Portrait picture={card.picture} side={portrait.large}/>
      <div class="details">
        <p>"Only the picture of a finished card is left, and only until the page is closed."</p>
        <div class="row">
          <SaveButton picture={card.picture}/>
        </div>
      </div>
    </section>
  </Overleaf>
}
