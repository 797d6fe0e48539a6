test "spaces are dropped from the ends of a name, and nothing else changes" {
  expect from_typed("  Fast & <b>wet</b>  ") == "Fast & <b>wet</b>"
  expect from_typed("\u{a0}\tTwo  spaces\u{3000}") == "Two  spaces"
  expect from_typed(each("", "   ", "\u{a0}")) is none
}

test "a name may have forty characters, however many bytes each takes" {
  character = each("W", "é", "e\u{301}", "紅", "🎨", "🇳🇿", "👩\u{200d}🎨")
  forty = character.repeat(40)
  expect from_typed("  {forty}  ") == forty
  expect from_typed(forty + character) fails TooLong {}
}

test "a name that was accepted is accepted again as it is" (typed: Text) {
  if (from_typed(typed) catch _ { none }) is some(name) { expect from_typed(name) == name }
}

test "a picture's file has a hyphen for each of nine marks, and keeps everything else" {
  expect picture_file(`a/b\c:d*e?f"g<h>i|j//`) == "a-b-c-d-e-f-g-h-i-j--.png"
  expect picture_file("Été & 紅  🎨 #1.png") == "Été & 紅  🎨 #1.png.png"
  expect picture_file(none) == "spin-painting.png"
}

test "a picture's file has as many whole characters of a long name as fit in 200 bytes" {
  expect picture_file("🇳🇿".repeat(31)) == "🇳🇿".repeat(25) + ".png"
  expect picture_file("👍🏽".repeat(32)) == "👍🏽".repeat(25) + ".png"
  expect picture_file("漢".repeat(40)) == "漢".repeat(40) + ".png"

  // The 25th thumb would fit, but not its skin tone, and nothing after it is taken.
  expect picture_file("a" + "👍🏽".repeat(25) + "b") == "a" + "👍🏽".repeat(24) + ".png"
  expect picture_file("e" + "\u{301}".repeat(100) + "b") == "spin-painting.png"
}

// Characters of 1 to 25 bytes, and a letter that can have any number of accents.
type Character = letter | slash | han | flag | thumb | family | accented(u8)

fn Character.text(self) -> Text {
  match self {
    :letter => "a"
    :slash => "/"
    :han => "漢"
    :flag => "🇳🇿"
    :thumb => "👍🏽"
    :family => "👩\u{200d}👩\u{200d}👧\u{200d}👦"
    :accented(marks) => "e" + "\u{301}".repeat(marks)
  }
}

test "any name's file is the most characters from its start that fit" (
  characters: [Character; 40],
) {
  starts = List.filled_by(40, k => characters[..k + 1].map(it => it.text()).join(""))
  fitting = starts.last_where(start => start.size <= 200) else "spin-painting"
  expect picture_file(starts[39]) == fitting.replace("/", "-") + ".png"
}
