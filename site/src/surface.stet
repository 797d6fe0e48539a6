// What the paint on the card looks like from above. The card only counts specks, and this
// remembers which color dried over which.
import bytes { Bytes }
import shading { Rgb, Rgba, exp, ln, srgb }
import ./picture { Cell, coat_in, deepest_shown, dried_depth_in, shown_depth, wet_depth_in }
import ./rules/grid { Place, cell_count }
import ./rules/paint { Mix, Pigment, pigment_count }

pub fn color_of(pigment: Pigment) -> Rgb { srgb(hex_of(pigment)) }

pub table hex_of(pigment: Pigment) -> u32 {
  :red    => 0xee1f55
  :yellow => 0xffc814
  :green  => 0x12bf94
  :blue   => 0x1466dc
  :white  => 0xfffdf6
  :black  => 0x191726
}

// Colors are mixed as densities, which say how much light they absorb, from 0 to 1. That's why
// blue and yellow make green and not gray.
pub const darkest: F32 = 5.5

pub fn density_of(color: Rgb) -> Rgb { color.map(light => -ln(light) / darkest) }

const densities: List<Rgb> = Pigment.all.map(pigment => density_of(color_of(pigment)))

// The density of a mix. Each pigment counts by the cube of its amount, so colors stay clean, and
// blend only in a narrow band where they meet.
fn blend(mix: Mix) -> Rgb {
  var sum = shading.black, weights: F32 = 1e-6
  for k in 0..pigment_count {
    weight = F32(mix.specks[k]).powi(3)
    sum += densities[k] * weight
    weights += weight
  }

  sum / weights
}

pub fn color_of_mix(mix: Mix) -> Rgb { blend(mix).map(density => exp(-density * darkest)) }

// A layer this many specks deep hides about two thirds of what's under it.
const hiding_depth: F32 = 36

// Lays paint over a coat. A coat's alpha says how much of the paper it hides, and its density is
// already scaled by that.
fn cover(coat: Rgba, mix: Mix) -> Rgba {
  if mix.total() == 0 { return coat }
  depth = F32(mix.total()) / hiding_depth
  coat.mix(blend(mix).opaque(), 1 - 1 / (1 + depth + depth * depth / 2))
}

// `words` are those of the card's Picture. Each cell's coat there has the wet paint over the dried.
pub type Surface { pub readonly dried_coats: List<Rgba>, pub readonly words: List<u32> }
  claim @dried_coats.size == cell_count and @words.size == 2 * cell_count

pub Surface is Bytes

// What the picture has for one cell.
pub spec fn Surface.coat_at(self, place: Place) -> u32 { coat_in(@words, place) }
pub spec fn Surface.wet_depth_at(self, place: Place) -> Int { wet_depth_in(@words, place) }
pub spec fn Surface.dried_depth_at(self, place: Place) -> Int { dried_depth_in(@words, place) }

// Whether a cell shows this wet paint over its dried coat.
pub spec fn Surface.shows(self, place: Place, wet: Mix) -> Bool {
  @coat_at(place) == cover(@dried_coats[place], wet).to_bytes()
    and @wet_depth_at(place) == min(wet.total(), deepest_shown)
}

// Whether a cell shows its dried coat, with no wet paint over it.
pub spec fn Surface.looks_dry_at(self, place: Place) -> Bool {
  @wet_depth_at(place) == 0 and @coat_at(place) == @dried_coats[place].to_bytes()
}

// Whether these words show this wet paint in every cell, over the dried paint that's kept here.
pub spec fn Surface.is_picture(self, words: [u32], wet: [Mix]) -> Bool {
  words.size == 2 * cell_count and wet.size == cell_count and every place in 0..cell_count {
    coat_in(words, place) == cover(@dried_coats[place], wet[place]).to_bytes()
      and wet_depth_in(words, place) == min(wet[place].total(), deepest_shown)
      and dried_depth_in(words, place) == @dried_depth_at(place)
  }
}

// Whether a cell shows this much dried paint, and nothing else unless it's wet.
pub fn Surface.fits(self, place: Place, dried: Mix, is_wet: Bool) -> Bool {
  claim result
    == (@dried_depth_at(place) == min(dried.total(), deepest_shown)
      and (is_wet or @looks_dry_at(place)))

  cell = picture.cell_in(@words, place)
  cell.dried_depth == shown_depth(dried.total())
    and (is_wet or (cell.wet_depth == 0 and cell.coat == @dried_coats[place].to_bytes()))
}

spec fn Surface.only_differs_at(self, other: Surface, changed: Place) -> Bool {
  picture.only_differ_at(@words, other.words, changed) and every place in 0..cell_count {
    place == changed or identical(@dried_coats[place], other.dried_coats[place])
  }
}

pub fn Surface.new() -> Surface {
  claim every place in 0..cell_count {
    result.looks_dry_at(place) and result.dried_depth_at(place) == 0
  }

  Surface {
    dried_coats: List.filled(cell_count, shading.transparent),
    words: picture.blank_words(),
  }
}

pub fn Surface.add_dried(edit self, place: Place, dried: Mix) {
  claim @only_differs_at(old self, place)
  claim identical(@dried_coats[place], cover((old @dried_coats)[place], dried))
  claim @dried_depth_at(place)
    == min((old self).dried_depth_at(place) + dried.total(), deepest_shown)

  @dried_coats[place] = cover(@dried_coats[place], dried)
  was = picture.cell_in(@words, place)
  dried_depth = shown_depth(was.dried_depth + dried.total())
  picture.set_cell(edit @words, place, Cell { ..was, dried_depth })
}

pub fn Surface.show_wet(edit self, place: Place, wet: Mix) {
  claim @only_differs_at(old self, place) and identical(@dried_coats, old @dried_coats)
  claim @shows(place, wet)
  claim if wet.total() == 0 { @looks_dry_at(place) }
  claim @dried_depth_at(place) == (old self).dried_depth_at(place)

  coat = cover(@dried_coats[place], wet).to_bytes()
  was = picture.cell_in(@words, place)
  picture.set_cell(edit @words, place, Cell { ..was, coat, wet_depth: shown_depth(wet.total()) })
}
