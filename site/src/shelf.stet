// Where the browser stores the album. Each card is a file of its own, which is written once, so a
// tab never writes over another's cards. A card's name is another file, which goes by the card's
// key.
import browser
import bytes
import page
import ./card_name { Name }
import ./kept { Kept }

pub const most_cards = 12
pub const folder = "album/"
pub const names_folder = "names/"

pub type Outcome = stored | full | failed

// Without the lock, two tabs could both take the last place. It can't hand back a result.
pub fn add(card: Kept, report: fn(Outcome)) {
  {
    file = await pack(card)
    _ = await navigator.locks.request("album", _ => report(await add_if_room(file)))
  } catch _ {
    report(:failed)
  }
}

fn add_if_room(file: File) -> Outcome {
  // The file goes under a key that's new, and the card only counts as stored once it's there.
  claim before Storage.set_file(key, contents) {
    contents is not none and last new_key(_, _) returned some(key)
  }

  claim if result == :stored { Storage.set_file returned true }

  stored = await files() else return :failed
  key = new_key(stored.map(((name, _)) => name), page.uuid()) else return :full
  if await Storage.set_file(key, file) { :stored } else { :failed }
}

// A browser that's short of room may clear a site's storage, unless it has agreed not to.
pub action protect() {
  skip if running

  _ = await navigator.storage.persist() catch _ {}
}

// Returns false if the card is still there.
pub fn remove(key: Str) -> Bool {
  // A card that can't be removed keeps its name, and no other card loses anything.
  claim before Storage.set_file(written, contents) {
    contents is none
      and (written == key or (written == name_key(key) and Storage.set_file(key, _) returned true))
  }

  if not await Storage.set_file(key, none) { return false }

  // A name that's left behind is never shown, since no other card gets this key.
  _ = await set_name(key, none)
  true
}

// Returns false if the card still has its old name.
pub fn set_name(key: Str, name: Name?) -> Bool {
  claim before Storage.set_file(written, contents) {
    written == name_key(key) and (contents is none) == (name is none)
  }

  // Naming never writes over a card, or adds a file to the album.
  claim before Storage.set_file(written, _) { not written.starts_with(folder) }
  claim result == (Storage.set_file returned true)

  await Storage.set_file(name_key(key), name.map(text => File([text], "name")))
}

// The name of each card that has one, by the card's key. Gives none if the browser won't say.
pub fn names() -> Map<Text, Name>? {
  // Each is what was read from that card's own name file.
  claim if result is some(listed) {
    every key, name in listed {
      any Storage.files(_) returned some(stored) {
        any (stored_key, file) in stored {
          stored_key == name_key(key) and Files.read_text(file) returned some(name)
        }
      }
    }
  }

  var found = Map<Text, Name>()
  for (stored_key, file) in try await Storage.files(names_folder) {
    key = stored_key.strip_prefix(names_folder) else continue
    text = await Files.read_text(file) else continue
    if Name.of(text) is some(name) { found[key] = name }
  }

  found
}

fn name_key(key: Str) -> Text { "{names_folder}{key}" }

pub proof fn no_two_cards_share_a_name_file(one: Str, other: Str) {
  claim (name_key(one) == name_key(other)) == (one == other)
}

// Each card's key and file, newest first. Gives none if the browser won't say.
pub fn files() -> List<(Text, File)>? {
  (try await Storage.files(folder)).sorted_by(((key, _)) => number_in(key)).reversed()
}

// A key has a number, which puts the cards in order whatever the clock says. A removed card's
// number may be used again, so it also has an id. Without that, a tab could remove or name a card
// that it has never seen.
fn new_key(keys: [Text], id: Str) -> Text? {
  claim (result is none) == (keys.size >= 12)

  // So a new card is listed first, and never takes another's place.
  claim if result is some(key) {
    every other in keys { number_in(other) < number_in(key) }
  }

  if keys.size >= most_cards { return none }
  "{folder}{(keys.map(key => number_in(key)).max() else 0) + 1}_{id}"
}

fn number_in(key: Str) -> Int {
  (number, _) = (key.strip_prefix(folder) else "").cut('_')
  number.to_int() else 0
}

// Gzip makes a card many times smaller, and its checksum shows any damage.
fn pack(card: Kept) -> File {
  stream = Blob([Uint8Array(bytes.encode(card))]).stream().pipe_through(CompressionStream(:gzip))
  File([await Response(stream).array_buffer()], "card")
}

// Reads a file's bytes as a card, or gives none if they're damaged.
pub fn unpack(packed: [u8]) -> Kept? {
  stream = Blob([Uint8Array(packed)]).stream().pipe_through(DecompressionStream(:gzip))
  plain = await Response(stream).array_buffer() catch _ { return none }
  bytes.try_decode<Kept>(plain.list())
}
