// The album's first page, which lists the kept cards and then the counter's.
import widgets/dialog
import ../shelf { most_cards }
import ./album { Entry }
import ./captions { Caption, CardName, whose }
import ./display
import ./portrait { Portrait }

// What can be chosen to see large: one or two kept cards by their keys, or one from the counter by
// its number.
pub type Chosen = kept(Text) | pair(left: Text, right: Text) | finished(Size)

// The keys of the cards that are ticked for comparing, in the order that they were ticked.
type Ticks { keys: List<Text> = [] }

// A tick on a card that has since gone doesn't count.
fn Ticks.counted(self) -> List<Text> { @keys.filter(key => album.kept_card(key) is not none) }

// A third tick takes the place of the first.
fn Ticks.after(self, key: Str, is_ticked: Bool) -> Ticks {
  var keys = @counted().filter(other => other != key)
  if is_ticked { keys.push(key) }
  if keys.size > 2 { _ = keys.remove(0) }
  Ticks { keys }
}

fn Ticks.pair(self) -> Chosen? {
  if @counted() is [left, right] { :pair(left, right) } else { none }
}

pub view AlbumList(edit chosen: Chosen?) {
  var ticks = Ticks {}
  live pair = @ticks.pair()

  <dialog.Dialog class="album" aria-label="Album" on.close={album.close()}>
    <header>
      <h2>"Album"</h2>
      <p class="muted" id="places">
        if album.listing == :listed { "{album.entries.size} of {most_cards}" }
      </p>
      if album.entries.size >= 2 {
        <button class="primary" disabled={@pair is none} on.click={@chosen = @pair}>
          if @pair is none { "Tick two to compare" } else { "Compare these two" }
        </button>
      }
      <button autofocus on.click={album.close()}>"Close"</button>
    </header>
    <KeptCards ticks={edit @ticks} chosen={edit @chosen}/>
    if not album.counter.is_empty() { <CounterCards chosen={edit @chosen}/> }
  </dialog.Dialog>
}

view KeptCards(edit ticks: Ticks, edit chosen: Chosen?) {
  // An earlier choice is left over if its card went away while it was shown, and this forgets it.
  fn tick(key: Str, is_ticked: Bool) {
    @chosen = none
    @ticks = @ticks.after(key, is_ticked)
  }

  <section id="kept" aria-label="Kept cards" tabindex="-1">
    if not display.has_gpu { <p>"The pictures need WebGPU."</p> }
    if album.listing == :refused or album.are_names_refused {
      <p role="alert">"The browser won't open its storage."</p>
    }
    if album.listing == :listed and album.entries.is_empty() {
      <p>"Nothing has been kept yet. Press Keep, or K, while there's paint on the card."</p>
    }
    <ul class="tiles">
      for k, entry in album.entries {
        <KeptTile
          entry={entry}
          nth={k + 1}
          is_ticked={@ticks.keys.has(entry.key)}
          on.see={@chosen = :kept(entry.key)}
          on.tick={tick(entry.key, value)}
        />
      }
    </ul>
  </section>
}

view KeptTile(entry: Entry, nth: Int, is_ticked: Bool, on.see, on.tick: Bool) {
  <li>
    if entry.card() is some(card) {
      <button class="plain" aria-label="See card {nth}" on.click={on.see()}>
        <Portrait picture={card.summary.picture} side={portrait.small}/>
      </button>
      <Caption card={card}/>
      <label>
        <input
          type="checkbox"
          aria-label="Compare card {nth}"
          checked={is_ticked}
          on.change={on.tick(checked)}
        />
        "Compare"
      </label>
    } else if entry.reading is :waiting {
      <div class="blank" aria-busy="true">"Opening…"</div>
    } else {
      <div class="blank">"Unreadable"</div>
      <CardName name={entry.name}/>
      <button aria-label="Remove card {nth}" on.click={album.ask_to_remove(entry.key)}>
        "Remove"
      </button>
    }
  </li>
}

view CounterCards(edit chosen: Chosen?) {
  <section id="counter">
    <h3>"On the counter, until the page is closed"</h3>
    <ul class="tiles">
      for k, card in album.counter key card.number {
        <li>
          <button
            class="plain"
            aria-label="See counter card {k + 1}"
            on.click={@chosen = :finished(card.number)}
          >
            <Portrait picture={card.picture} side={portrait.small}/>
          </button>
          <small>{whose(card)}</small>
        </li>
      }
    </ul>
  </section>
}
