// What a card looks like from above, in the form that's handed to the GPU. This is the only code
// that knows how a picture's words are laid out.
import ./rules/grid { Place, cell_count, side }

pub table Paper | hex: u32 {
  white         | 0xf6f1e6
  black         | 0x222028
}

// There are two words for each cell. The first is its coat. The second has the wet depth in its low
// half, and the dried depth in its high one. Kept cards are stored with these words.
pub data Picture { paper: Paper, words: List<u32> }

// A picture shows no depth that's greater than this.
pub const deepest_shown = 0xffff
pub type ShownDepth = u32 where it <= deepest_shown

// What a picture has for one cell. `coat` is the bytes of an Rgba, which has the density of all the
// paint there and how much of the paper that hides.
pub data Cell { coat: u32, wet_depth: ShownDepth, dried_depth: ShownDepth }

// The same layout, as the claims state it.
pub spec fn coat_in(words: [u32], place: Place) -> u32 { words[2 * place] }
pub spec fn wet_depth_in(words: [u32], place: Place) -> Int { words[2 * place + 1] % 0x1_0000 }
pub spec fn dried_depth_in(words: [u32], place: Place) -> Int { words[2 * place + 1] / 0x1_0000 }

pub spec fn has_cell(words: [u32], place: Place, cell: Cell) -> Bool {
  coat_in(words, place) == cell.coat
    and wet_depth_in(words, place) == cell.wet_depth
    and dried_depth_in(words, place) == cell.dried_depth
}

// Whether these have the same cells, apart from one.
pub spec fn only_differ_at(words: [u32], others: [u32], changed: Place) -> Bool {
  every place in 0..cell_count {
    place == changed
      or (words[2 * place] == others[2 * place] and words[2 * place + 1] == others[2 * place + 1])
  }
}

// The words of a card with no paint on it.
pub fn blank_words() -> List<u32> { List.filled(2 * cell_count, u32(0)) }

pub fn shown_depth(specks: Int) -> ShownDepth { u32(min(specks, deepest_shown)) }

pub fn cell_in(words: [u32], place: Place) -> Cell {
  claim has_cell(words, place, result)

  unpack(words[2 * place], words[2 * place + 1])
}

// This one is for shaders, which a guard would slow. `x` and `y` are from the grid's top left, and
// beyond its border it gives the nearest cell.
pub fn cell_near(words: [u32], x: Int, y: Int) -> Cell {
  place = y.clamp(0, side - 1) * side + x.clamp(0, side - 1)
  unpack(words.get(2 * place) else 0, words.get(2 * place + 1) else 0)
}

fn unpack(coat: u32, depths: u32) -> Cell {
  Cell { coat, wet_depth: depths & 0xffff, dried_depth: depths >> 16 }
}

pub fn set_cell(edit words: [u32], place: Place, cell: Cell) {
  proved require words.size == 2 * cell_count
  claim has_cell(words, place, cell) and only_differ_at(words, old words, place)

  words[2 * place] = cell.coat
  words[2 * place + 1] = (cell.dried_depth << 16) | cell.wet_depth
}
