// A painting in progress. This puts drops on a card, and has every wet cell run and dry in turn.
// It's the heavy part, so the page runs it as Wasm.
import shading { Vec2, noise, random, vec2 }
import ./rim { Rim, Spill }
import ./rules/card { Card, Tally }
import ./rules/flow { Grain, Pull }
import ./rules/grid { Place, cell_count, side }
import ./rules/paint { Body, Mix, Pigment }
import ./rules/spin { Spin, position_of, whole_pull }
import ./surface { Surface }

pub unique type Painting { card: Card, surface: Surface, rim: Rim = Rim(), steps: Size = 0 }

// A round heap of paint that's `depth` specks deep in the middle. Its place and its radius are in
// card radii.
pub data Dab { at: Vec2, radius: F32, depth: F32, pigment: Pigment, body: Body }

// Each seed gives a sheet of paper with a different grain, and so different rays.
export fn Painting.new(seed: u16) -> Painting {
  Painting {
    card: Card(List.filled_by(cell_count, place => grain_at(place, seed))),
    surface: Surface(),
  }
}

fn grain_at(place: Place, seed: u16) -> Grain {
  patches = noise(position_of(place) * 63 + vec2(F32(seed % 1000) * 7, 0))
  fibers = random(place + Int(seed) * cell_count)
  (154 + patches * 143 + fibers * 61).to_int_clamped(128, 384)
}

export fn Painting.tally(self) -> Tally { @card.tally }

export fn Painting.picture(self) -> List<u32> { @surface.words }

export fn Painting.dab(edit self, dab: Dab) {
  (center, radius) = (dab.at * F32(grid.card_radius), dab.radius * F32(grid.card_radius))
  (middle_x, middle_y) = (center.x.round().to_int_clamped(), center.y.round().to_int_clamped())
  reach = radius.to_int_clamped(0, side) + 1
  for y in middle_y - reach..=middle_y + reach {
    for x in middle_x - reach..=middle_x + reach {
      height = 1 - (vec2(F32(x), F32(y)) - center).length_squared() / (radius * radius)
      specks = (height * dab.depth).to_int_clamped(0, 65_535)
      @card.pour(grid.place_at(x, y), Mix.only(dab.pigment, specks), dab.body.stiffness)
    }
  }
}

// A cell dries a little once in this many steps, by this many specks in still air.
const steps_between_drying = 16
const specks_dried: F32 = 2.8

// Moves the paint on by a sixtieth of a second, and returns the beads that leave the rim.
export fn Painting.step(edit self, spin: Spin) -> List<Spill> {
  @steps += 1

  // Paint runs a little faster in the order that the cells are visited. So each step starts from
  // the next of the four corners.
  corner = [0, cell_count - 1, side - 1, cell_count - side][@steps % 4]
  for k in 0..cell_count {
    place = k ^ corner
    if @card.depths[place] > 0 { @step_cell(place, spin) }
  }

  @rim.take_spills()
}

fn Painting.step_cell(edit self, place: Place, spin: Spin) {
  // Neighbors take their turns at different steps, which spreads the work evenly. A stride is a
  // power of two, so the mask picks one step in that many, and those include each step that dries.
  turn = @steps + place + place / side * 3
  film = @card.film(place)
  pull = spin.pull_at(place, film.stiffness)
  stride = film.stride(pull)
  if (turn & (stride - 1)) != 0 { return }

  chance = random(place + @steps * cell_count)
  flung = @card.run(place, if stride >= 4 { waver(pull, chance) } else { pull }, stride)
  if flung.total() > 0 { @rim.gather(position_of(place), flung) }
  if turn % steps_between_drying == 0 { @dry_cell(place, spin, chance) }
  @surface.show_wet(place, @card.wet[place])
}

// A creeping film can only overcome its stiffness toward the neighbor that's most in line,
// which would draw the grid's eight directions on the card. So its pull is turned a little, by
// chance.
fn waver(pull: Pull, chance: F32) -> Pull {
  turn = (chance - 0.5) * 0.8
  whole_pull(vec2(F32(pull.x), F32(pull.y)).rotate(vec2(1 - turn * turn / 2, turn)))
}

fn Painting.dry_cell(edit self, place: Place, spin: Spin, chance: F32) {
  // Rounding at random keeps whole specks from showing as rings.
  specks = specks_dried * spin.breeze_at(place) + chance
  @surface.add_dried(place, @card.dry(place, u8(specks.to_int_clamped(1, 255))))
}
