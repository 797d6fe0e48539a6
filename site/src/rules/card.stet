// The card, and all the paint that has been poured over it. Other modules can only change a Card
// through these methods, so its rules hold whatever they do.
import ./flow { Depth, Film, Grain, NeighborCount, Pull, Steps }
import ./grid { Direction, Place, cell_count, neighbor, unit }
import ./paint { Mix, PigmentNumber, Share, Stiffness, pigment_count, whole }

part proofs/card

// Where the paint of each color has got to.
pub data Tally {
  poured: Mix = Mix {},
  wet: Mix = Mix {},
  dried: Mix = Mix {},
  on_guard: Mix = Mix {},
}

pub type Card {
  pub readonly wet: List<Mix>,
  pub readonly dried: List<Mix>,
  pub readonly depths: List<Depth>,
  pub readonly stiffnesses: List<Stiffness>,
  grains: List<Grain>,
  pub readonly tally: Tally = Tally {},
}
  claim @wet.size == cell_count and @dried.size == cell_count and @depths.size == cell_count
  claim @stiffnesses.size == cell_count and @grains.size == cell_count
  claim every place in 0..cell_count { @depths[place] == @wet[place].total() }
  // Every speck that has been poured is wet on the card, dry on the card or on the splash guard.
  claim every k in 0..pigment_count {
    @tally.poured.specks[k]
      == @tally.wet.specks[k] + @tally.dried.specks[k] + @tally.on_guard.specks[k]
  }
  // The tally is what you'd get by counting the specks in every cell.
  claim every k in 0..pigment_count { @tally.wet.specks[k] == @wet.sum(mix => mix.specks[k]) }
  claim every k in 0..pigment_count { @tally.dried.specks[k] == @dried.sum(mix => mix.specks[k]) }
  // The grid is square, but only the cells inside the rim ever hold paint.
  claim every place in 0..cell_count {
    grid.is_on_card(place) or (@wet[place].total() == 0 and @dried[place].total() == 0)
  }
  // Dried paint never moves again: no cell ever loses a dried speck.
  claim every method {
    every place in 0..cell_count { @dried[place].has_all((old @dried)[place]) }
  }
  // A method that's added later can't move wet paint by some other rule.
  claim every pub method except [run, dry] {
    every place in 0..cell_count { @wet[place].has_all((old @wet)[place]) }
  }
  // Nothing comes back from the guard.
  claim every method { @tally.on_guard.has_all(old @tally.on_guard) }

// A clean card, with this grain in each cell.
pub fn Card.new(take grains: List<Grain>) -> Card {
  require grains.size == cell_count
  claim result.tally == Tally {}

  Card {
    wet: List.filled(cell_count, Mix {}),
    dried: List.filled(cell_count, Mix {}),
    depths: List.filled(cell_count, 0),
    stiffnesses: List.filled(cell_count, 1),
    grains,
  }
}

// All that makes up a card, in a form that can be stored. It needn't keep any of a card's rules.
pub data Contents {
  wet: List<Mix>,
  dried: List<Mix>,
  stiffnesses: List<Stiffness>,
  grains: List<Grain>,
  tally: Tally,
}

pub fn Card.contents(self) -> Contents {
  Contents { wet: @wet, dried: @dried, stiffnesses: @stiffnesses, grains: @grains, tally: @tally }
}

// Gives none unless these could be a card's contents, with counts that add up.
pub fn Card.from_contents(take contents: Contents) -> Card? {
  claim if result is some(card) { card.contents() == old contents }
  claim every card: Card {
    if card.contents() == old contents { result == card }
  }

  Contents { wet, dried, stiffnesses, grains, tally } = take contents
  if wet.size != cell_count or dried.size != cell_count { return none }
  if stiffnesses.size != cell_count or grains.size != cell_count { return none }
  for k in 0..pigment_count {
    if count_of(wet, k) != tally.wet.specks[k] { return none }
    if count_of(dried, k) != tally.dried.specks[k] { return none }
    found = tally.wet.specks[k] + tally.dried.specks[k] + tally.on_guard.specks[k]
    if found != tally.poured.specks[k] { return none }
  }

  var depths: List<Depth> = List.filled(cell_count, 0)
  for place in 0..cell_count {
    depths[place] = try Depth.of(wet[place].total())
    if not grid.is_on_card(place) and depths[place] + dried[place].total() > 0 { return none }
  }

  Card { wet, dried, depths, stiffnesses, grains, tally }
}

// Damaged cells could add up to more than an Int holds.
fn count_of(cells: [Mix], k: PigmentNumber) -> i128 {
  claim result == cells.sum(mix => mix.specks[k])

  var count: i128 = 0
  for mix in cells { count += mix.specks[k] }
  count
}

pub fn Card.film(self, place: Place) -> Film {
  Film { depth: @depths[place], stiffness: @stiffnesses[place] }
}

// Pours paint on one cell. With no place, or one that's beyond the rim, it misses the card and
// lands on the guard.
pub fn Card.pour(edit self, onto: Place?, mix: Mix, stiffness: Stiffness) {
  claim every k in 0..pigment_count {
    @tally.poured.specks[k] == (old @tally).poured.specks[k] + mix.specks[k]
  }

  claim every place in 0..cell_count { place == onto or @wet[place] == (old @wet)[place] }
  claim if onto is some(place) and grid.is_on_card(place) {
    @wet[place].is_sum_of((old @wet)[place], mix) and @tally.on_guard == old @tally.on_guard
  } else {
    @wet == old @wet and @tally.on_guard.is_sum_of(old @tally.on_guard, mix)
  }

  claim @dried == old @dried
  claim every place in 0..cell_count {
    if place == onto and grid.is_on_card(place) {
      is_blend(@stiffnesses[place], (old self).film(place), mix.total(), stiffness)
    } else {
      @stiffnesses[place] == (old @stiffnesses)[place]
    }
  }

  if onto is some(place) and grid.is_on_card(place) {
    @stiffnesses[place] = blend(@film(place), mix.total(), stiffness)
    @wet[place].add(mix)
    @depths[place] += mix.total()
    @tally.wet.add(mix)
  } else {
    @tally.on_guard.add(mix)
  }

  @tally.poured.add(mix)
}

// Whether `blended` is the average stiffness of a film's specks and some that are added to it, to
// the nearest whole number.
pub spec fn is_blend(blended: Int, film: Film, added: Int, stiffness: Stiffness) -> Bool {
  claim if result and film.depth == 0 and added > 0 { blended == stiffness }

  depth = film.depth + added
  -depth <= 2 * (blended * depth - film.stiffness * film.depth - stiffness * added) <= depth
}

// The stiffness of a film once more paint has run into it.
fn blend(film: Film, added: Size, stiffness: Stiffness) -> Stiffness {
  claim is_blend(result, film, added, stiffness)

  depth = film.depth + added
  if depth == 0 { return film.stiffness }
  (film.stiffness * film.depth + stiffness * added + depth / 2) / depth
}

// Dries about this many specks in one cell, and stiffens what's left there. Returns what dried.
pub fn Card.dry(edit self, place: Place, specks: u8) -> Mix {
  claim every k in 0..pigment_count {
    @dried[place].specks[k] == (old @dried)[place].specks[k] + result.specks[k]
      and @wet[place].specks[k] == (old @wet)[place].specks[k] - result.specks[k]
  }

  claim every other in 0..cell_count {
    other == place or (@wet[other] == (old @wet)[other] and @dried[other] == (old @dried)[other])
  }

  claim @tally.poured == old @tally.poured

  // It dries all that it's asked to, and only rounding adds to that.
  claim result.total() >= min(specks, (old @depths)[place])
  claim result.total() <= specks + pigment_count + (old @depths)[place] / whole

  // Drying never thins any paint.
  claim every other in 0..cell_count {
    if other == place {
      @stiffnesses[other] >= (old @stiffnesses)[other]
    } else {
      @stiffnesses[other] == (old @stiffnesses)[other]
    }
  }

  depth = @depths[place]
  if depth == 0 { return Mix {} }

  // The share that stays wet is rounded down, so the last trace of each color does dry.
  var set = copy @wet[place]
  set.remove(@wet[place].part(max(depth - specks, 0) * whole / depth))
  @wet[place].remove(set)
  @depths[place] -= set.total()
  @dried[place].add(set)
  @tally.wet.remove(set)
  @tally.dried.add(set)
  @stiffnesses[place] = min(@stiffnesses[place] + Int(specks) * 2, paint.most_stiffness)
  set
}

// The grip that paint has to break to get onto this cell. Wet ground has none, and nor does the
// air beyond the rim.
pub fn Card.grip_at(self, place: Place) -> Int {
  claim (result > 0) == (@depths[place] == 0 and grid.is_on_card(place))
  claim result >= 0

  if @depths[place] > 0 or not grid.is_on_card(place) { return 0 }
  flow.grip(@grains[place], Direction.all.count(toward => @depths[neighbor(place, toward)] > 0))
}

// The rule for moving: the push has to exceed the paint's own stiffness, plus the edge's grip if
// the next cell is dry.
pub spec fn Card.gives_way(self, from: Place, toward: Direction, pull: Pull) -> Bool {
  to = neighbor(from, toward)
  @film(from).push(pull, toward, @depths[to]) > @stiffnesses[from] + @grip_at(to)
}

// How many specks of the pigment numbered k run this way.
spec fn Card.runoff(
  self,
  from: Place,
  toward: Direction,
  pull: Pull,
  steps: Steps,
  k: PigmentNumber,
) -> Int {
  @wet[from].specks[k] * @outflows(from, pull, steps)[Int(toward)] / whole
}

// How many of them run off the card, in any of these directions.
spec fn Card.runoff_over_rim(
  self,
  from: Place,
  ways: [Direction],
  pull: Pull,
  steps: Steps,
  k: PigmentNumber,
) -> Int {
  ways.sum(toward => if grid.is_on_card(neighbor(from, toward)) {
    0
  } else {
    @runoff(from, toward, pull, steps, k)
  })
}

// Lets the wet paint in one cell run to its neighbors for this many steps. Returns what flew off
// the rim, which is counted on the guard.
pub fn Card.run(edit self, from: Place, pull: Pull, steps: Steps = 1) -> Mix {
  // Paint only gets to a neighbor, and only by the rule.
  claim every to in 0..cell_count {
    if to != from and @wet[to] != (old @wet)[to] {
      any toward: Direction {
        to == neighbor(from, toward) and (old self).gives_way(from, toward, pull)
      }
    }
  }

  // Paint only gets to the guard from a cell on the rim, and by the same rule.
  claim if result.total() > 0 {
    any toward: Direction {
      not grid.is_on_card(neighbor(from, toward)) and (old self).gives_way(from, toward, pull)
    }
  }

  // No other cell loses any.
  claim every other in 0..cell_count { other == from or @wet[other].has_all((old @wet)[other]) }

  // All that runs toward a cell of the card gets there, and the guard gets just the rest.
  claim every toward: Direction {
    to = neighbor(from, toward)
    if grid.is_on_card(to) {
      every k in 0..pigment_count {
        @wet[to].specks[k]
          == (old @wet)[to].specks[k] + (old self).runoff(from, toward, pull, steps, k)
      }
    }
  }

  claim every k in 0..pigment_count {
    result.specks[k] == (old self).runoff_over_rim(from, Direction.all, pull, steps, k)
  }

  // Paint carries its stiffness with it, and blends with what it meets.
  claim every toward: Direction {
    to = neighbor(from, toward)
    added = @depths[to] - (old @depths)[to]
    is_blend(@stiffnesses[to], (old self).film(to), added, (old @stiffnesses)[from])
  }

  claim every other in 0..cell_count {
    @stiffnesses[other] == (old @stiffnesses)[other]
      or any toward: Direction { other == neighbor(from, toward) }
  }

  // So thick paint that runs onto dry ground is still just as thick.
  claim every to in 0..cell_count {
    if (old @depths)[to] == 0 and @depths[to] > 0 { @stiffnesses[to] == (old @stiffnesses)[from] }
  }

  // Paint never climbs to a deeper cell unless it's pulled that way.
  claim every to in 0..cell_count {
    if to != from and @wet[to] != (old @wet)[to] and (old @depths)[to] >= (old @depths)[from] {
      any toward: Direction { to == neighbor(from, toward) and pull.along(toward) > 0 }
    }
  }

  claim if every toward: Direction { not (old self).gives_way(from, toward, pull) } {
    identical(self, old self)
  }

  claim @tally.poured == old @tally.poured and @dried == old @dried
  claim every k in 0..pigment_count {
    @tally.on_guard.specks[k] == (old @tally).on_guard.specks[k] + result.specks[k]
  }

  // All eight shares are settled before any paint moves, so that no direction is favored.
  shares = @outflows(from, pull, steps)
  mix = copy @wet[from]
  var flung = Mix {}
  proof grid.neighbors_differ(from)
  for done, toward in Direction.all {
    invariant @has_passed_paint(old self, from, shares, done)
    invariant @has_passed_stiffness(old self, from, done)
    invariant every k in 0..pigment_count {
      flung.specks[k] == (old self).runoff_over_rim(from, Direction.all[..done], pull, steps, k)
    }

    share = shares[Int(toward)]
    if share == 0 { continue }
    (to, part) = (neighbor(from, toward), mix.part(share))
    if part.total() == 0 { continue }
    if grid.is_on_card(to) {
      @pass(from, to, part)
    } else {
      @fling(from, part)
      flung.add(part)
    }
  }

  flung
}

// No more than this leaves a cell at once, or the paint would slosh back and forth.
const most_outflow = whole * 3 / 5

// The share of a cell's paint that runs in each direction.
fn Card.outflows(self, from: Place, pull: Pull, steps: Steps) -> [Int; 8] {
  claim every toward: Direction { result[Int(toward)] == 0 or @gives_way(from, toward, pull) }
  claim never panics

  film = @film(from)
  runniness = film.runniness() * steps
  is_in_sheet = Direction.all.all(toward => @depths[neighbor(from, toward)] > 0)
  sheet = if is_in_sheet { some(pull.strength()) } else { none }
  var shares = [0; 8], total = 0
  for toward in Direction.all {
    to = neighbor(from, toward)
    excess = film.push(pull, toward, @depths[to]) - film.stiffness
    if excess > 0 and excess > @grip_at(to) {
      drive = film.drive(pull, sheet, toward, @depths[to])
      shares[Int(toward)] = drive * runniness * toward.nearness / (unit * unit)
      total += shares[Int(toward)]
    }
  }

  if total > most_outflow {
    for k in 0..8 { shares[k] = shares[k] * most_outflow / total }
  }

  shares
}

fn Card.pass(edit self, from: Place, to: Place, part: Mix) {
  proved require grid.is_on_card(to) and to != from
  claim @wet[to].is_sum_of((old @wet)[to], part)
  claim every other in 0..cell_count {
    other == from or other == to or @wet[other] == (old @wet)[other]
  }

  claim @tally == old @tally
  claim is_blend(@stiffnesses[to], (old self).film(to), part.total(), (old @stiffnesses)[from])
  claim every other in 0..cell_count {
    other == to or @stiffnesses[other] == (old @stiffnesses)[other]
  }

  @stiffnesses[to] = blend(@film(to), part.total(), @stiffnesses[from])
  @wet[from].remove(part)
  @depths[from] -= part.total()
  @wet[to].add(part)
  @depths[to] += part.total()
}

fn Card.fling(edit self, from: Place, part: Mix) {
  claim @tally.on_guard.is_sum_of(old @tally.on_guard, part)
  claim every other in 0..cell_count { other == from or @wet[other] == (old @wet)[other] }

  @wet[from].remove(part)
  @depths[from] -= part.total()
  @tally.wet.remove(part)
  @tally.on_guard.add(part)
}
