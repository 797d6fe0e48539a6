// What a kept card may be called.
import unicode

pub const most_characters = 40

// Characters are counted as they're seen, so an emoji or a letter with its accents is one.
pub type Name = Text where not it.is_empty() and unicode.grapheme_count(it) <= most_characters

pub type TooLong {}

// Gives none for no name at all.
pub fn from_typed(typed: Str) -> Name? {
  spec left = unicode.trim(typed)
  claim fails == (unicode.grapheme_count(left) > 40)
  claim if succeeds {
    if result is some(name) { name == left } else { left.is_empty() }
  }

  trimmed = unicode.trim(typed)
  if trimmed.is_empty() { return none }
  Name.of(trimmed) else fail TooLong {}
}

// What a card's picture is saved as.
pub fn picture_file(name: Name?) -> Text {
  // Most disks allow 255 bytes, and a browser adds a few of its own while it's saving.
  claim 4 < result.size <= 204 and result.ends_with(".png")

  var file = ""
  for character in (name else "spin-painting").chars {
    file.push_char(if `/\:*?"<>|`.chars.has(character) { '-' } else { character })
  }

  "{file}.png"
}
