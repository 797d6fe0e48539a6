import shading { Vec2, direction, vec2 }

fn even_card() -> Card { Card(List.filled(cell_count, 256)) }

fn at(x: Int, y: Int) -> Place { grid.place_at(x, y) else panic("that's off the card") }

test "paint is counted on the card, or on the guard if it misses" {
  var card = even_card()
  card.pour(at(3, 4), Mix.only(:red, 500), 640)
  card.pour(none, Mix.only(:blue, 70), 640)
  expect card.wet[at(3, 4)] == Mix.only(:red, 500)
  expect card.tally == Tally {
    poured: Mix { specks: [500, 0, 0, 70, 0, 0] },
    wet: Mix.only(:red, 500),
    on_guard: Mix.only(:blue, 70),
  }
}

test "paint that's poured on the grid beyond the rim lands on the guard" {
  beyond: Place = each(0, at(251, 0) + 1, cell_count - 1)
  var card = even_card()
  mix = Mix.only(:green, 90)
  card.pour(beyond, mix, 640)
  expect card.tally == Tally { poured: mix, on_guard: mix } and card.depths[beyond] == 0
}

test "thick and thin paint blend in proportion" {
  var card = even_card()
  card.pour(at(0, 0), Mix.only(:red, 300), 600)
  card.pour(at(0, 0), Mix.only(:blue, 100), 2600)
  expect card.film(at(0, 0)) == Film { depth: 400, stiffness: 1100 }
}

test "paint stiffens as it dries, and every trace dries in the end" {
  var card = even_card()
  mix = Mix { specks: [96, 1, 0, 31, 0, 0] }
  card.pour(at(0, 0), mix, 640)
  expect card.dry(at(0, 0), 8) == Mix { specks: [6, 1, 0, 2, 0, 0] }
  expect card.film(at(0, 0)) == Film { depth: 119, stiffness: 656 }

  for _ in 0..15 { _ = card.dry(at(0, 0), 8) }
  expect card.dried[at(0, 0)] == mix
  expect card.tally == Tally { poured: mix, dried: mix }
}

const eastward = Pull { x: 1024 }

fn card_with(place: Place, depth: Size, stiffness: Stiffness) -> Card {
  var card = even_card()
  card.pour(place, Mix.only(:red, depth), stiffness)
  card
}

// By hand: 1,000 specks of stiffness 624 push east with 1000 * (1024 + 62) / 64 = 16,968. A dry
// cell with one wet neighbor grips with 256 * 120 = 30,720.
test "a push that can't break the edge's grip still follows a wet track" {
  var card = card_with(at(0, 0), 1000, 624)
  _ = card.run(at(0, 0), eastward)
  expect card.depths[at(0, 0)] == 1000

  card.pour(at(1, 0), Mix.only(:blue, 1), 624)
  _ = card.run(at(0, 0), eastward)
  expect card.wet[at(1, 0)].of(:red) == 1000 - card.depths[at(0, 0)] > 500
}

// By hand: 1,767 specks push with 1767 * (1024 + 110) / 64 = 31,309 and 1,769 with 31,344, which
// only equals the stiffness plus the grip. 1,770 push with 31,362.
test "paint advances onto a dry cell as soon as its push exceeds the grip" {
  (depth, advances) = each((1767, false), (1769, false), (1770, true))
  var card = card_with(at(0, 0), Size(depth), 624)
  _ = card.run(at(0, 0), eastward)
  expect (card.depths[at(1, 0)] > 0) == advances
}

test "a shallow film of thick paint stays put, even on wet ground, where thin paint runs" {
  body = each(paint.Body.all)
  var card = card_with(at(0, 0), 120, body.stiffness)
  card.pour(at(1, 0), Mix.only(:red, 120), body.stiffness)
  _ = card.run(at(0, 0), eastward)
  expect (card.depths[at(1, 0)] > 120) == (body == :thin)
}

test "dried paint grips like bare paper" {
  var card = card_with(at(0, 0), 1000, 624)
  card.pour(at(1, 0), Mix.only(:blue, 5), 624)
  _ = card.dry(at(1, 0), 5)
  _ = card.run(at(0, 0), eastward)
  expect card.depths[at(1, 0)] == 0 and card.dried[at(1, 0)] == Mix.only(:blue, 5)
}

test "paint that runs over the rim is counted on the guard" {
  var card = card_with(at(251, 0), 1000, 624)
  flung = card.run(at(251, 0), eastward)
  expect flung == card.tally.on_guard
  expect flung.of(:red) == 1000 - card.depths[at(251, 0)] > 500
}

test "a heap on the rim sheds to the guard only what runs outward" {
  var card = card_with(at(251, 0), 80_000, 624)
  flung = card.run(at(251, 0), Pull {}).total()

  // Three of its neighbors are beyond the rim, and each mirrors one that's on the card.
  expect flung == card.depths[at(250, -1)] + card.depths[at(250, 0)] + card.depths[at(250, 1)] > 0
}

test "the deepest heap and the hardest pull overflow nothing" {
  var card = card_with(at(0, 0), (1 << 24) - 1, each(1, paint.most_stiffness))
  _ = card.run(at(0, 0), Pull { x: 32_767, y: -32_768 })
  expect card.depths[at(0, 0)] >= (1 << 24) * 2 / 5
}

// Where one cell's paint goes in a level sheet, in specks times cells.
fn drift_in_sheet(film: Film, pull: Vec2) -> Vec2 {
  var card = card_with(at(0, 0), film.depth, film.stiffness)
  for toward in Direction.all {
    card.pour(neighbor(at(0, 0), toward), Mix.only(:blue, film.depth), film.stiffness)
  }

  (x, y) = (pull.x.round().to_int_clamped(), pull.y.round().to_int_clamped())
  _ = card.run(at(0, 0), Pull { x: i16(x), y: i16(y) })
  var drift = Vec2.zero()
  for toward in Direction.all {
    specks = card.wet[neighbor(at(0, 0), toward)].of(:red)
    drift += vec2(F32(toward.dx), F32(toward.dy)) * F32(specks)
  }

  drift
}

// These sheets are deep enough that whole specks don't matter. A push that's under three times the
// stiffness doesn't reach all the neighbors that lie ahead, so the rules can't let it run true.
type SheetDepth = Int where 1500 <= it <= 2500
type TimesStiffness = Int where 3 <= it <= 12
type Degrees = Int where 0 <= it < 360

test "a sheet runs the way that it's pulled, and as fast whichever way that is" (
  depth: SheetDepth,
  stiffness: Thickness,
  times: TimesStiffness,
  degrees: Degrees,
) {
  set_time_limit(120s)
  film = Film { depth, stiffness }
  (strength, way) = (F32(times * stiffness * 64 / depth), direction(F32(degrees) * 0.017453))
  speed = drift_in_sheet(film, vec2(strength, 0)).length()
  drift = drift_in_sheet(film, way * strength)
  expect drift.dot(way.perpendicular()).abs() < speed * 0.025
  expect drift.dot(way).is_near(speed, speed * 0.04)
}

// A plain model of one cell's run, which shares no helper or table with the code. It keeps a patch
// of five cells by five, since a neighbor's grip depends on its own neighbors.
type Specks = Int where 0 <= it <= 4000
type Strength = Int where -3000 <= it <= 3000
type Thickness = Int where 640 <= it <= 4000

data Cell { red: Specks, blue: Specks, stiffness: Thickness, grain: Grain, is_wet: Bool }

// The patch's middle is at x and y, and the pull is on that cell. In a sheet, every cell is wet.
data Patch {
  cells: [Cell; 25],
  is_sheet: Bool,
  x: Int,
  y: Int,
  pull_x: Int,
  pull_y: Int,
  steps: Int,
}

fn Patch.cell(self, dx: Int, dy: Int) -> Cell { @cells[(dy + 2) * 5 + dx + 2] }

fn Patch.is_inside(self, dx: Int, dy: Int) -> Bool {
  (@x + dx).pow(2) + (@y + dy).pow(2) < 252 * 252
}

fn Patch.mix(self, dx: Int, dy: Int) -> Mix {
  cell = @cell(dx, dy)
  is_wet = @is_inside(dx, dy) and (cell.is_wet or @is_sheet or (dx, dy) == (0, 0))
  if is_wet { Mix { specks: [cell.red, 0, 0, cell.blue, 0, 0] } } else { Mix {} }
}

fn Patch.depth(self, dx: Int, dy: Int) -> Int { @mix(dx, dy).specks.sum() }

const around: List<(Int, Int)> = [
  (-1, -1), (0, -1), (1, -1), (-1, 0), (1, 0), (-1, 1), (0, 1), (1, 1),
]

fn Patch.grip(self, dx: Int, dy: Int) -> Int {
  if @depth(dx, dy) > 0 or not @is_inside(dx, dy) { return 0 }
  wet_neighbors = around.count(((x, y)) => @depth(dx + x, dy + y) > 0)
  @cell(dx, dy).grain * [140, 120, 100, 80, 60, 40, 20, 5, 5][wet_neighbors]
}

// The share that would run to this neighbor, out of 65,536, if there were no limit on the total.
fn Patch.share(self, dx: Int, dy: Int) -> Int {
  (depth, stiffness) = (@depth(0, 0), Int(@cell(0, 0).stiffness))
  nearness = if dx == 0 or dy == 0 { 1024 } else { 724 }
  push = depth * (@pull_x * dx + @pull_y * dy + (depth - @depth(dx, dy)) / 16) * nearness / 65_536
  if push <= stiffness + @grip(dx, dy) { return 0 }
  runniness = 65_536 * 28 * min(depth, 2000) / (stiffness * depth)

  // However deep the paint is, it slumps no faster than at six times its stiffness.
  pulled = depth * max(@pull_x * dx + @pull_y * dy, 0)
  slumped = min(depth, 6 * stiffness) * ((depth - @depth(dx, dy)) / 16)
  excess = min(push - stiffness, (pulled + slumped) * nearness / 65_536)
  max(excess + @steering(dx, dy, nearness), 0) * runniness * @steps * nearness / 1_048_576
}

// With wet paint all around, a share of the whole pull's excess replaces that of the pull this way.
fn Patch.steering(self, dx: Int, dy: Int, nearness: Int) -> Int {
  (depth, stiffness) = (@depth(0, 0), Int(@cell(0, 0).stiffness))
  strength = ((@pull_x.pow(2) + @pull_y.pow(2)) * 1024 * 1024).isqrt()
  whole_push = depth * strength / 65_536
  if whole_push <= stiffness or around.any(((x, y)) => @depth(x, y) == 0) { return 0 }
  pull = max(@pull_x * dx + @pull_y * dy, 0) * nearness
  share = (pull * 1024 / strength).pow(5) / 1024.pow(4) * 4 / 3
  (whole_push - stiffness) * share / 1024 - max(depth * pull / 65_536 - stiffness, 0)
}

// What runs to this neighbor. At most three fifths of the paint leaves.
fn Patch.runoff(self, dx: Int, dy: Int) -> Mix {
  total = around.sum(((x, y)) => @share(x, y))
  share = @share(dx, dy) * 39_321 / max(total, 39_321)
  var runoff = @mix(0, 0)
  for edit specks in runoff.specks { specks = specks * share / 65_536 }
  runoff
}

fn Patch.place(self, dx: Int, dy: Int) -> Place { (@y + dy + 256) * 512 + @x + dx + 256 }

fn Patch.card(self) -> Card {
  var grains: List<Grain> = List.filled(cell_count, 256)
  for k, cell in @cells { grains[@place(k % 5 - 2, k / 5 - 2)] = cell.grain }
  var card = Card(grains)
  for k, cell in @cells {
    card.pour(@place(k % 5 - 2, k / 5 - 2), @mix(k % 5 - 2, k / 5 - 2), cell.stiffness)
  }

  card
}

table Spot     | x: Int | y: Int {
  middle       | 40     | -7
  east_rim     | 251    | 0
  north_rim    | 0      | -251
  slanting_rim | -178   | 178
}

test "a cell's paint runs just as a plain model's does" (
  cells: [Cell; 25],
  is_sheet: Bool,
  spot: Spot,
  pull_x: Strength,
  pull_y: Strength,
  steps: Steps,
) {
  set_time_limit(120s)
  patch = Patch { cells, is_sheet, x: spot.x, y: spot.y, pull_x, pull_y, steps }
  var card = patch.card(), over_the_rim = Mix {}
  flung = card.run(patch.place(0, 0), Pull { x: i16(pull_x), y: i16(pull_y) }, steps)
  for (dx, dy) in around {
    var expected = patch.mix(dx, dy)
    if patch.is_inside(dx, dy) {
      expected.add(patch.runoff(dx, dy))
    } else {
      over_the_rim.add(patch.runoff(dx, dy))
    }

    expect card.wet[patch.place(dx, dy)] == expected
  }

  expect flung == over_the_rim
}
