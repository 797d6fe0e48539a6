// The wet and the dried specks that a picture shows, in one cell or in all.
pub fn specks_at(picture: Picture, place: Place) -> Int {
  cell = cell_in(picture.words, place)
  Int(cell.wet_depth) + cell.dried_depth
}

pub fn specks_in(picture: Picture) -> Int {
  var total = 0
  for place in 0..cell_count { total += specks_at(picture, place) }
  total
}

test "a cell's words are those that kept cards are stored with" {
  cell = Cell { coat: 0xaabb_ccdd, wet_depth: 0x8123, dried_depth: 0xf456 }
  var words = blank_words()
  set_cell(edit words, 515, cell)
  expect words[1029..1033] == [0, 0xaabb_ccdd, 0xf456_8123, 0]
  expect cell_in(words, 515) == cell and cell_near(words, 3, 1) == cell
}
