// What a kept card may be called.
import unicode

pub const most_characters = 40

// Characters are counted as they're seen, so an emoji or a letter with its accents is one.
pub type Name = Text where not it.is_empty() and unicode.grapheme_count(it) <= most_characters

pub type TooLong {}

// Gives none for no name at all.
pub fn from_typed(typed: Str) -> Name? {
  spec left = unicode.trim(typed)
  claim fails == (unicode.grapheme_count(left) > 40)
  claim if succeeds {
    if result is some(name) { name == left } else { left.is_empty() }
  }

  trimmed = unicode.trim(typed)
  if trimmed.is_empty() { return none }
  Name.of(trimmed) else fail TooLong {}
}

// Most disks allow a file's name 255 bytes, and a browser adds a few of its own while it's saving.
const most_file_bytes = 200

// What a card's picture is saved as.
pub fn picture_file(name: Name?) -> Text {
  claim 4 < result.size <= 204 and result.ends_with(".png")

  var whole = ""
  for character in (name else "").chars {
    whole.push_char(if `/\:*?"<>|`.chars.has(character) { '-' } else { character })
  }

  fitting = whole[..unicode.grapheme_start(whole, most_file_bytes)]
  if fitting.is_empty() { "spin-painting.png" } else { "{fitting}.png" }
}
