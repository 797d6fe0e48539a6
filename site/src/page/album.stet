// What's in the album, as this tab last read it.
import browser
import storage
import widgets/dialog
import widgets/toasts
import ../card_name { Name }
import ../gallery { Finished }
import ../kept { Kept }
import ../picture { Picture }
import ../rules/card { Tally }
import ../setup { speed_in_words }
import ../shelf
import ./keeping

// What's found in a sound card's file. `packed` is the file itself, from which it's put back.
pub data Summary { picture: Picture, tally: Tally, speed: Text, at: Moment, packed: List<u8> }
pub type Reading = waiting | unreadable | sound(Summary)

// One of the album's places. `key` is what its card is stored under.
pub data Entry { key key: Text, name: Name?, reading: Reading }

// An entry that has been read and is sound.
pub data KeptCard { key: Text, name: Name?, summary: Summary }

pub fn Entry.card(self) -> KeptCard? {
  if @reading is :sound(summary) { KeptCard { key: @key, name: @name, summary } } else { none }
}

pub type Listing = waiting | listed | refused

pub var is_open = false
pub var listing = Listing.waiting
pub var counter: List<Finished> = []

// Both are by each card's key, and the readings are newest first. The names are read apart from the
// cards, which are far larger.
var readings = Map<Text, Reading>()
var names = Map<Text, Name>()
pub var are_names_refused = false

pub live entries = @readings.map((key, reading) => Entry { key, name: @names.get(key), reading })

var changes = 0
var name_changes = 0
live other_tabs = storage.watch(shelf.folder, on.outside_change: @changes += 1)
live other_tabs_names = storage.watch(shelf.names_folder, on.outside_change: @name_changes += 1)

pub fn open() { @is_open = true }
pub fn close() { (@is_open, @counter) = (false, []) }

pub fn show_counter(cards: [Finished]) {
  if @is_open { @counter = cards.sorted_by(card => card.number).reversed() }
}

// Gives none for a card that can't be read or has gone, as when another tab has removed it.
pub fn kept_card(key: Str) -> KeptCard? {
  (try @entries.first_where(entry => entry.key == key)).card()
}

pub fn counter_card(number: Size) -> Finished? {
  @counter.first_where(card => card.number == number)
}

pub action ask_to_remove(key: Text) {
  overlap if running

  is_sure = await dialog.confirm(
    "Remove this card from the album?",
    detail: "It can't be brought back.",
    accept: "Remove it",
    is_destructive: true,
  )
  if not is_sure { return }
  if await shelf.remove(key) {
    @changes += 1
  } else {
    toasts.show("The browser couldn't remove this card.", kind: :error)
  }
}

// Returns whether the name was stored.
pub fn rename(key: Str, name: Name?) -> Bool {
  claim before show_name(named, shown) { last shelf.set_name(named, shown) returned true }

  if not await shelf.set_name(key, name) {
    toasts.show("Naming failed: the browser couldn't store this name.", kind: :error)
    return false
  }

  show_name(key, name)

  // A reading that's under way may have the old name, so it starts again.
  @name_changes += 1
  true
}

fn show_name(key: Str, name: Name?) {
  if name is some(text) { @names[key] = text } else { _ = @names.swap_remove(key) }
}

task read_names {
  run while @is_open
  restart on @name_changes

  found = await shelf.names()
  @are_names_refused = found is none
  if found is some(stored) { @names = stored }
}

// Checking a card takes a moment, so they're listed first, and then checked one at a time.
task read_cards {
  run while @is_open
  restart on @changes, keeping.store.running

  files = await shelf.files() else {
    (@listing, @readings) = (:refused, Map())
    return
  }

  // So that a named card is never listed without its name.
  await until not read_names.running
  @readings = Map.of(files, ((key, _)) => (key, reading_of(key)))
  @listing = :listed
  for (key, file) in files {
    found = await Files.read_bytes(file)
    if reading_of(key) is :sound(summary) and found == summary.packed { continue }
    reading = await read(found) else :unreadable
    @readings[key] = reading
  }
}

fn reading_of(key: Str) -> Reading { @readings.get(key) else :waiting }

fn read(found: List<u8>?) -> Reading? {
  packed = try found
  card = try await shelf.unpack(packed)
  painting = try card.open()
  :sound(Summary {
    picture: painting.picture(card.paper),
    tally: painting.tally(),
    speed: speed_in_words(card.rpm, card.is_reversed),
    at: card.at,
    packed,
  })
}
