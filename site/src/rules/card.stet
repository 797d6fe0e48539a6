// The card, and all the paint that has been poured over it. Other modules can only change a Card
// through these methods, so its rules hold whatever they do.
import ./flow { Depth, Film, Grain, NeighborCount, Pull }
import ./grid { Direction, Place, cell_count, neighbor }
import ./paint { Mix, Share, Stiffness, pigment_count, whole }

// Where the paint of each color has got to.
pub data Tally {
  poured: Mix = Mix {},
  wet: Mix = Mix {},
  dried: Mix = Mix {},
  on_guard: Mix = Mix {},
}

pub type Card {
  pub readonly wet: List<Mix>,
  pub readonly dried: List<Mix>,
  pub readonly depths: List<Depth>,
  pub readonly stiffnesses: List<Stiffness>,
  grains: List<Grain>,
  pub readonly tally: Tally = Tally {},
}
  claim @wet.size == cell_count and @dried.size == cell_count and @depths.size == cell_count
  claim @stiffnesses.size == cell_count and @grains.size == cell_count
  claim every place in 0..cell_count { @depths[place] == @wet[place].total() }
  // Every speck that has been poured is wet on the card, dry on the card or on the splash guard.
  claim every k in 0..pigment_count {
    @tally.poured.specks[k]
      == @tally.wet.specks[k] + @tally.dried.specks[k] + @tally.on_guard.specks[k]
  }
  // The tally is what you'd get by counting the specks in every cell.
  claim every k in 0..pigment_count { @tally.wet.specks[k] == @wet.sum(mix => mix.specks[k]) }
  claim every k in 0..pigment_count { @tally.dried.specks[k] == @dried.sum(mix => mix.specks[k]) }
  // Dried paint never moves again: no cell ever loses a dried speck.
  claim every method {
    every place in 0..cell_count { @dried[place].has_all((old @dried)[place]) }
  }

// A clean card, with this grain in each cell.
pub fn Card.new(take grains: List<Grain>) -> Card {
  require grains.size == cell_count
  claim result.tally == Tally {}

  Card {
    wet: List.filled(cell_count, Mix {}),
    dried: List.filled(cell_count, Mix {}),
    depths: List.filled(cell_count, 0),
    stiffnesses: List.filled(cell_count, 1),
    grains,
  }
}

pub fn Card.film(self, place: Place) -> Film {
  Film { depth: @depths[place], stiffness: @stiffnesses[place] }
}

// Pours paint on one cell. With no place, it misses the card and lands on the guard.
pub fn Card.pour(edit self, onto: Place?, mix: Mix, stiffness: Stiffness) {
  claim every k in 0..pigment_count {
    @tally.poured.specks[k] == (old @tally).poured.specks[k] + mix.specks[k]
  }

  claim every place in 0..cell_count { place == onto or @wet[place] == (old @wet)[place] }

  if onto is some(place) {
    @stiffnesses[place] = blend(@film(place), mix.total(), stiffness)
    @wet[place].add(mix)
    @depths[place] += mix.total()
    @tally.wet.add(mix)
  } else {
    @tally.on_guard.add(mix)
  }

  @tally.poured.add(mix)
}

// The stiffness of a film once more paint has run into it.
fn blend(film: Film, added: Int, stiffness: Stiffness) -> Stiffness {
  depth = film.depth + added
  if depth == 0 { return film.stiffness }
  (film.stiffness * film.depth + stiffness * added + depth / 2) / depth
}

// Dries about this many specks in one cell, and stiffens what's left there. Returns what dried.
pub fn Card.dry(edit self, place: Place, specks: u8) -> Mix {
  claim every k in 0..pigment_count {
    @dried[place].specks[k] == (old @dried)[place].specks[k] + result.specks[k]
      and @wet[place].specks[k] == (old @wet)[place].specks[k] - result.specks[k]
  }

  claim every other in 0..cell_count {
    other == place or (@wet[other] == (old @wet)[other] and @dried[other] == (old @dried)[other])
  }

  depth = @depths[place]
  if depth == 0 { return Mix {} }

  // The share that stays wet is rounded down, so the last trace of each color does dry.
  var set = copy @wet[place]
  set.remove(@wet[place].part(max(depth - specks, 0) * whole / depth))
  @wet[place].remove(set)
  @depths[place] -= set.total()
  @dried[place].add(set)
  @tally.wet.remove(set)
  @tally.dried.add(set)
  @stiffnesses[place] = min(@stiffnesses[place] + Int(specks) * 2, paint.most_stiffness)
  set
}
