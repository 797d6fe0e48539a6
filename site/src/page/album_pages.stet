// The album: a page that lists the cards, and those that are laid over it to show one or two large.
import locale
import widgets/dialog
import widgets/toasts
import ../card_name { Name }
import ../gallery { Finished }
import ../kept { Kept }
import ../shelf { most_cards }
import ./album { Entry, KeptCard }
import ./counts { Counts }
import ./display
import ./naming { NameForm }
import ./portrait { Portrait, SaveButton }

// A kept card by its key, one from the counter by its number, or the two that are ticked.
type Chosen = kept(Text) | finished(Size) | both

pub view Album(on.put_back: Kept) {
  var chosen: Chosen? = none
  var ticked: List<Text> = []
  live pair = @ticked.filter_map(key => album.kept_card(key))

  // A third tick takes the place of the first.
  fn tick(key: Str, is_ticked: Bool) {
    @chosen = none
    @ticked.retain(other => other != key and album.kept_card(other) is not none)
    if is_ticked { @ticked.push(key) }
    if @ticked.size > 2 { _ = @ticked.remove(0) }
  }

  fn put_back(packed: [u8]) {
    if await shelf.unpack(packed) is some(card) {
      await on.put_back(card)
    } else {
      toasts.show("The browser couldn't open this card.", kind: :error)
    }
  }

  <dialog.Dialog class="album" aria-label="Album" on.close={album.close()}>
    <header>
      <h2>"Album"</h2>
      <p class="muted" id="places">
        if album.listing == :listed { "{album.entries.size} of {most_cards}" }
      </p>
      if album.entries.size >= 2 {
        <button class="primary" disabled={@pair.size < 2} on.click={@chosen = :both}>
          if @pair.size < 2 { "Tick two to compare" } else { "Compare these two" }
        </button>
      }
      <button autofocus on.click={album.close()}>"Close"</button>
    </header>
    <section id="kept" aria-label="Kept cards" tabindex="-1">
      if not display.has_gpu { <p>"The pictures need WebGPU."</p> }
      if album.listing == :refused or album.are_names_refused {
        <p role="alert">"The browser won't open its storage."</p>
      }
      if album.listing == :listed and album.entries.is_empty() {
        <p>"Nothing has been kept yet. Press Keep, or K, while there's paint on the card."</p>
      }
      <ul class="tiles">
        for k, entry in album.entries {
          <KeptTile
            entry={entry}
            nth={k + 1}
            is_ticked={@ticked.has(entry.key)}
            on.see={@chosen = :kept(entry.key)}
            on.tick={tick(entry.key, value)}
          />
        }
      </ul>
    </section>
    if not album.counter.is_empty() {
      <section id="counter">
        <h3>"On the counter, until the page is closed"</h3>
        <ul class="tiles">
          for k, card in album.counter key card.number {
            <li>
              <button
                class="plain"
                aria-label="See counter card {k + 1}"
                on.click={@chosen = :finished(card.number)}
              >
                <Portrait picture={card.picture} side={portrait.small}/>
              </button>
              <small>{whose(card)}</small>
            </li>
          }
        </ul>
      </section>
    }
  </dialog.Dialog>

  // Another tab may remove a card while it's shown here.
  if @chosen is some(:kept(key)) and album.kept_card(key) is some(card) {
    <KeptPage key={key} card={card} on.close={@chosen = none}>
      <button
        class="primary"
        disabled={not display.has_gpu}
        on.click={await put_back(card.summary.packed)}
      >
        "Put on the turntable"
      </button>
      <SaveButton picture={card.summary.picture} name={card.name}/>
      <button class="ghost" on.click={album.ask_to_remove(key)}>"Remove"</button>
    </KeptPage>
  }
  if @chosen == :both and @pair is [left, right] {
    <PairPage left={left} right={right} on.close={@chosen = none}/>
  }
  if @chosen is some(:finished(number)) and album.counter_card(number) is some(card) {
    <FinishedPage key={number} card={card} on.close={@chosen = none}/>
  }
}

fn whose(card: Finished) -> Str {
  if card.owner == :viewer { "Yours" } else { "The attendant's" }
}

view KeptTile(entry: Entry, nth: Int, is_ticked: Bool, on.see, on.tick: Bool) {
  <li>
    if entry.card() is some(card) {
      <button class="plain" aria-label="See card {nth}" on.click={on.see()}>
        <Portrait picture={card.summary.picture} side={portrait.small}/>
      </button>
      <Caption card={card}/>
      <label>
        <input
          type="checkbox"
          aria-label="Compare card {nth}"
          checked={is_ticked}
          on.change={on.tick(checked)}
        />
        "Compare"
      </label>
    } else if entry.reading is :waiting {
      <div class="blank" aria-busy="true">"Opening…"</div>
    } else {
      <div class="blank">"Unreadable"</div>
      <CardName name={entry.name}/>
      <button aria-label="Remove card {nth}" on.click={album.ask_to_remove(entry.key)}>
        "Remove"
      </button>
    }
  </li>
}

view CardName(name: Name?) {
  if name is some(text) { <bdi class="name">{text}</bdi> }
}

view Caption(card: KeptCard) {
  <CardName name={card.name}/>
  <strong>{card.summary.speed}</strong>
  <small>{locale.date_time(card.summary.at)}</small>
}

view Overleaf(title: Str, note: Str, name: Name? = none, on.close, children: view(), ...dialog) {
  <dialog.Dialog class="album overleaf" aria-label={name else title} on.close={on.close()} ...>
    <header>
      <CardName name={name}/>
      <h2>{title}</h2>
      <p class="muted">{note}</p>
      <button on.click={on.close()}>"Back"</button>
    </header>
    children()
  </dialog.Dialog>
}

view KeptPage(card: KeptCard, on.close, children: view()) {
  var typed: Text? = none

  // Escape only closes the page if there's nothing to drop.
  fn drop_typing(event: KeyEvent) {
    if @typed is not none { event.prevent_default() }
    @typed = none
  }

  <Overleaf
    name={card.name}
    title={card.summary.speed}
    note="Kept {locale.date_time(card.summary.at)}"
    on.close={on.close()}
    on.keydown.escape={drop_typing(event)}
  >
    <section class="large">
      <Portrait picture={card.summary.picture} side={portrait.large}/>
      <div class="details">
        <Counts tally={card.summary.tally}/>
        <div class="row">children()</div>
        <NameForm card={card} typed={edit @typed}/>
      </div>
    </section>
  </Overleaf>
}

view PairPage(left: KeptCard, right: KeptCard, on.close) {
  <Overleaf title="Side by side" note="" on.close={on.close()}>
    <section class="both">
      <Figure card={left}/>
      <Figure card={right}/>
      <Counts title="On the left" tally={left.summary.tally}/>
      <Counts title="On the right" tally={right.summary.tally}/>
    </section>
  </Overleaf>
}

view Figure(card: KeptCard) {
  <figure>
    <Portrait picture={card.summary.picture} side={portrait.large}/>
    <figcaption><Caption card={card}/></figcaption>
  </figure>
}

view FinishedPage(card: Finished, on.close) {
  <Overleaf title="On the counter" note={whose(card)} on.close={on.close()}>
    <section class="large">
      <Portrait picture={card.picture} side={portrait.large}/>
      <div class="details">
        <p>"Only the picture of a finished card is left, and only until the page is closed."</p>
        <div class="row">
          <SaveButton picture={card.picture}/>
        </div>
      </div>
    </section>
  </Overleaf>
}
