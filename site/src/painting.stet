// A painting in progress. This puts drops on a card, and has every wet cell run and dry in turn.
// It's the heavy part, so the page runs it as Wasm.
import bytes { Bytes }
import shading { Vec2, noise, random, vec2 }
import ./owner { Owner }
import ./picture { Paper, Picture, deepest_shown }
import ./rim { Rim, Spill }
import ./rules/card { Card, Contents, Tally }
import ./rules/flow { Grain }
import ./rules/grid { Place, cell_count, side }
import ./rules/paint { Body, Mix, Pigment }
import ./rules/spin { Spin, position_of }
import ./surface { Surface }
import ./sweep

pub unique type Painting {
  card: Card,
  surface: Surface,
  rim: Rim = Rim(),
  steps: Size = 0,
  owner: Owner = :attendant,
}
  // The picture has dried paint in just the cells where the card has, and as deep.
  claim every place in 0..cell_count {
    @surface.dried_depth_at(place) == min(@card.dried[place].total(), deepest_shown)
  }
  // Where there's no wet paint, it shows the dried coat and nothing else.
  claim every place in 0..cell_count { @card.depths[place] > 0 or @surface.looks_dry_at(place) }
  // Dried paint never moves in the picture either: a cell's coat only changes when more dries
  // there.
  claim every method {
    every place in 0..cell_count {
      @card.dried[place].has_all((old @card.dried)[place])
        and (@card.dried[place].total() > (old @card.dried)[place].total()
          or identical(@surface.dried_coats[place], (old @surface.dried_coats)[place]))
    }
  }
  // A method that's added later can't move wet paint by some other pull.
  claim every pub method except [step] {
    every place in 0..cell_count { @card.wet[place].has_all((old @card.wet)[place]) }
  }
  // Only paint can make a card change hands.
  claim every pub method except [dab] { @owner == old @owner }

// A round heap of paint that's `depth` specks deep in the middle. Its place and its radius are in
// card radii.
pub data Dab { at: Vec2, radius: F32, depth: F32, pigment: Pigment, body: Body, owner: Owner }

// Each seed gives a sheet of paper with a different grain, and so different rays.
export fn Painting.new(seed: u16) -> Painting {
  claim result.owner == :attendant

  Painting {
    card: Card(List.filled_by(cell_count, place => grain_at(place, seed))),
    surface: Surface(),
  }
}

fn grain_at(place: Place, seed: u16) -> Grain {
  patches = noise(position_of(place) * 63 + vec2(F32(seed % 1000) * 7, 0))
  fibers = random(place + Int(seed) * cell_count)
  (154 + patches * 143 + fibers * 61).to_int_clamped(128, 384)
}

export fn Painting.tally(self) -> Tally {
  claim result == @card.tally

  @card.tally
}

export fn Painting.owner(self) -> Owner {
  claim result == @owner

  @owner
}

// How it looks on this paper.
export fn Painting.picture(self, paper: Paper) -> Picture {
  // Every cell shows just the wet paint that the card has there now, over its dried coat.
  claim @surface.is_picture(result.words, @card.wet) and result.paper == paper

  var shown = copy @surface
  for place, depth in @card.depths {
    invariant every other in 0..cell_count {
      shown.dried_depth_at(other) == @surface.dried_depth_at(other)
        and if other < place or @card.depths[other] == 0 { shown.shows(other, @card.wet[other]) }
    }

    if depth > 0 { shown.show_wet(place, @card.wet[place]) }
  }

  Picture { paper, words: shown.words }
}

// This has each wet cell as it was at its last turn, which may be eight steps ago. Bringing them
// all up to date takes most of the time of a step.
export fn Painting.quick_picture(self, paper: Paper) -> Picture {
  claim result.words == @surface.words and result.paper == paper

  Picture { paper, words: @surface.words }
}

// All that decides how a painting looks and how it goes on. The beads on the rim are left out,
// since the guard has counted them already.
data Saved { card: Contents, surface: Surface, steps: Size, owner: Owner }
Saved is Bytes

fn Painting.saved(self) -> Saved {
  Saved { card: @card.contents(), surface: @surface, steps: @steps, owner: @owner }
}

pub spec fn Painting.is_written_as(self, written: [u8]) -> Bool { bytes.spells(written, @saved()) }

// Whether these have the same paper, paint, counts, picture and owner, and are at the same step.
pub spec fn Painting.is_copy_of(self, other: Painting) -> Bool {
  @card == other.card
    and identical(@surface, other.surface)
    and @steps == other.steps
    and @owner == other.owner
}

export fn Painting.to_bytes(self) -> List<u8> {
  claim @is_written_as(result)

  bytes.encode(@saved())
}

// Gives none unless the counts add up, and the picture is of that card.
export fn Painting.from_bytes(written: [u8]) -> Painting? {
  // Any painting reads back as it was, speck for speck.
  claim every was: Painting {
    if was.is_written_as(written) { result is some(now) and now.is_copy_of(was) }
  }

  Saved { card: contents, surface, steps, owner } = try bytes.try_decode<Saved>(written)
  card = try Card.from_contents(contents)
  for place in 0..cell_count {
    if not surface.fits(place, card.dried[place], card.depths[place] > 0) { return none }
  }

  Painting { card, surface, steps, owner }
}

export fn Painting.dab(edit self, dab: Dab) {
  // Nothing is poured but the dab's own color, at its own stiffness.
  claim before Card.pour(_, _, mix, stiffness) {
    mix.total() == mix.of(dab.pigment) and stiffness == dab.body.stiffness
  }

  // A card is the viewer's once any of the viewer's paint has landed on it, and not before.
  claim if dab.owner == :viewer and @card.tally.wet.total() > old @card.tally.wet.total() {
    @owner == :viewer
  } else {
    @owner == old @owner
  }

  wet_before = @card.tally.wet.total()
  (center, radius) = (dab.at * F32(grid.card_radius), dab.radius * F32(grid.card_radius))
  (middle_x, middle_y) = (center.x.round().to_int_clamped(), center.y.round().to_int_clamped())
  reach = radius.to_int_clamped(0, side) + 1
  for y in middle_y - reach..=middle_y + reach {
    for x in middle_x - reach..=middle_x + reach {
      height = 1 - (vec2(F32(x), F32(y)) - center).length_squared() / (radius * radius)
      specks = (height * dab.depth).to_int_clamped(0, 65_535)
      @card.pour(grid.place_at(x, y), Mix.only(dab.pigment, specks), dab.body.stiffness)
    }
  }

  if dab.owner == :viewer and @card.tally.wet.total() > wet_before { @owner = :viewer }
}

// A cell dries a little once in this many steps, by this many specks in still air. Rounding adds
// about one more for each color.
const steps_between_drying = 16
const specks_dried: F32 = 2.8

// Moves the paint on by a sixtieth of a second, and returns the beads that leave the rim.
export fn Painting.step(edit self, spin: Spin) -> List<Spill> {
  // The card judges all paint by the turntable's own pull, as it's felt at that cell by paint of
  // that stiffness.
  claim before Card.run(card, place, pull, steps) {
    pull == spin.pull_at(place, card.stiffnesses[place]) and steps == card.film(place).stride(pull)
  }

  // It dries by the breeze at that cell.
  claim before Card.dry(_, place, specks) {
    specks == specks_to_dry(spin.breeze_at(place), chance_at(place, old @steps + 1))
  }

  // What's added to the picture's dried paint is just what has dried, in the cell where it did.
  claim before Surface.add_dried(_, place, dried) { last Card.dry(_, place, _) returned dried }

  // The beads on the rim are made of just the paint that the guard has counted.
  claim before Rim.gather(_, _, flung) { last Card.run(_, _, _, _) returned flung }

  // Running and drying make no new paint.
  claim @card.tally.poured == old @card.tally.poured

  @steps += 1
  for line in sweep.lines(@card.depths, @steps) {
    for k in 0..sweep.tile_side {
      place = line.cell(k)
      if @card.depths[place] > 0 { @step_cell(place, spin) }
    }
  }

  @rim.step()
}

inline fn Painting.step_cell(edit self, place: Place, spin: Spin) {
  // A cell that takes its turn is shown as it then is, with its wet paint over its dried coat.
  claim identical(self, old self) or @surface.shows(place, @card.wet[place])

  // Neighbors take their turns at different steps, which spreads the work evenly. A stride is a
  // power of two, so the mask picks one step in that many, and those include each step that dries.
  turn = @steps + place + place / side * 3
  film = @card.film(place)
  pull = spin.pull_at(place, film.stiffness)
  stride = film.stride(pull)
  if (turn & (stride - 1)) != 0 { return }

  flung = @card.run(place, pull, stride)

  // No other cell dries out here, so only this one can need its dried coat shown again.
  prove every other in 0..cell_count {
    other == place or @card.depths[other] >= (old @card.depths)[other]
  }

  if flung.total() > 0 { @rim.gather(position_of(place), flung) }
  if turn % steps_between_drying == 0 {
    specks = specks_to_dry(spin.breeze_at(place), chance_at(place, @steps))
    @surface.add_dried(place, @card.dry(place, specks))
  }

  prove every other in 0..cell_count {
    @surface.dried_depth_at(other) == min(@card.dried[other].total(), deepest_shown)
  }

  @surface.show_wet(place, @card.wet[place])
}

fn chance_at(place: Place, step: Size) -> F32 { random(place + step * cell_count) }

// Rounding at random keeps whole specks from showing as rings.
fn specks_to_dry(breeze: F32, chance: F32) -> u8 {
  u8((specks_dried * breeze + chance).to_int_clamped(1, 255))
}
