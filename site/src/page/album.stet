// What's in the album, as this tab last read it.
import browser
import storage
import widgets/dialog
import widgets/toasts
import ../card_name { Name }
import ../gallery { Finished }
import ../kept { Kept }
import ../picture { Picture }
import ../rules/card { Tally }
import ../setup { speed_in_words }
import ../shelf
import ./keeping

// What's shown of a kept card.
pub data Summary { picture: Picture, tally: Tally, speed: Text, at: Moment }

// `packed` is the card's file, from which it's put back.
pub type Reading = waiting | unreadable | sound(summary: Summary, packed: List<u8>)
pub data Entry { key key: Text, reading: Reading }

pub type Listing = waiting | listed | refused

pub var is_open = false
pub var listing = Listing.waiting
pub var entries: List<Entry> = []
pub var counter: List<Finished> = []

// By each card's key. They're read apart from the cards, which are far larger.
var names = Map<Text, Name>()
pub var are_names_refused = false

var changes = 0
var name_changes = 0
live other_tabs = storage.watch(shelf.folder, on.outside_change: @changes += 1)
live other_tabs_names = storage.watch(shelf.names_folder, on.outside_change: @name_changes += 1)

pub fn open() { @is_open = true }
pub fn close() { (@is_open, @counter) = (false, []) }

pub fn show_counter(cards: [Finished]) {
  if @is_open { @counter = cards.sorted_by(card => card.number).reversed() }
}

pub action ask_to_remove(key: Text) {
  overlap if running

  is_sure = await dialog.confirm(
    "Remove this card from the album?",
    detail: "It can't be brought back.",
    accept: "Remove it",
    is_destructive: true,
  )
  if not is_sure { return }
  if await shelf.remove(key) {
    @changes += 1
  } else {
    toasts.show("The browser couldn't remove this card.", kind: :error)
  }
}

// Returns whether the name was stored.
pub fn rename(key: Str, name: Name?) -> Bool {
  claim before show_name(card, shown) { last shelf.set_name(card, shown) returned true }

  if not await shelf.set_name(key, name) {
    toasts.show("Naming failed: the browser couldn't store this name.", kind: :error)
    return false
  }

  show_name(key, name)

  // A reading that's under way may have the old name, so it starts again.
  @name_changes += 1
  true
}

fn show_name(key: Str, name: Name?) {
  if name is some(text) { @names[key] = text } else { _ = @names.swap_remove(key) }
}

pub fn name_of(key: Str) -> Name? { @names.get(key) }

task read_names {
  run while @is_open
  restart on @name_changes

  found = await shelf.names()
  @are_names_refused = found is none
  if found is some(stored) { @names = stored }
}

// Checking a card takes a moment, so they're listed first, and then checked one at a time.
task read_cards {
  run while @is_open
  restart on @changes, keeping.store.running

  files = await shelf.files() else {
    (@listing, @entries) = (:refused, [])
    return
  }

  // So that a named card is never listed without its name.
  await until not read_names.running
  @entries = files.map(((key, _)) => Entry { key, reading: reading_of(key) })
  @listing = :listed
  for (key, file) in files {
    found = await Files.read_bytes(file)
    if reading_of(key) is :sound(_, packed) and found == packed { continue }
    reading = await read(found) else :unreadable
    for edit entry in @entries {
      if entry.key == key { entry.reading = copy reading }
    }
  }
}

fn reading_of(key: Str) -> Reading {
  @entries.first_where(entry => entry.key == key)?.reading else :waiting
}

pub fn summary_of(key: Str) -> Summary? {
  if reading_of(key) is :sound(summary, _) { summary } else { none }
}

fn read(found: List<u8>?) -> Reading? {
  packed = try found
  card = try await shelf.unpack(packed)
  painting = try card.open()
  summary = Summary {
    picture: painting.picture(card.paper),
    tally: painting.tally(),
    speed: speed_in_words(card.rpm, card.is_reversed),
    at: card.at,
  }

  :sound(summary, packed)
}
