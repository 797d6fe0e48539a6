import math
import ./bottle { Bottle }
import ./picture { cell_in }
import ./setup { Setup }
import ./turntable { Turntable }
import ./world { Rig, squeezing }

fn drop_at(x: F32, y: F32, body: Body = :thin, pigment: Pigment = :red) -> Dab {
  Dab { at: vec2(x, y), radius: 0.036, depth: 4200, pigment, body, owner: :viewer }
}

fn painting_with(dabs: [Dab]) -> Painting {
  var painting = Painting(1)
  for dab in dabs { painting.dab(dab) }
  painting
}

fn run_for(edit painting: Painting, steps: Int, spin: Spin) {
  for _ in 0..steps { _ = painting.step(spin) }
}

// What the bottle's stream of thick red leaves on the middle of a stopped card, in one step.
pub fn thick_stream() -> Dab {
  setup = Setup { rpm: 0, body: :thick, spout: :stream }
  var bottle = Bottle()
  [dab] = bottle.step(1 / 60.0, squeezing(Vec2.zero()), setup, Turntable(setup))
    else panic("a stream that's held still is one dab")
  dab
}

// Pours a dab on a stopped card before each step.
pub fn stream_for(edit painting: Painting, steps: Int, dab: Dab) {
  for _ in 0..steps {
    painting.dab(dab)
    _ = painting.step(Spin {})
  }
}

// Where there's any of this color, wet or dry, in card radii from the card's middle.
fn marks(painting: Painting, pigment: Pigment = :red) -> List<Vec2> {
  var found = List<Vec2>()
  for place in 0..cell_count {
    if painting.card.wet[place].of(pigment) + painting.card.dried[place].of(pigment) > 0 {
      found.push(position_of(place))
    }
  }

  found
}

fn farthest(painting: Painting) -> Vec2 {
  marks(painting).max_by(mark => mark.length()) else panic("the card is clean")
}

// The cell that's nearest to a place, which is in cells from the card's middle.
fn place_near(at: Vec2) -> Place {
  grid.place_at(at.x.round().to_int_clamped(), at.y.round().to_int_clamped())
    else panic("that's off the card")
}

// How a drop runs.

test "on a still card, a drop stays a round spot" {
  var painting = painting_with([drop_at(0.4, 0)])
  run_for(edit painting, 60, Spin {})
  expect marks(painting).size > 240
  expect marks(painting).all(mark => (mark - vec2(0.4, 0)).length() < 0.05)
}

test "on a turning card, a drop runs outward and bends against the turn" {
  speed: F32 = each(1, -1)
  var painting = painting_with([drop_at(0.4, 0)])
  run_for(edit painting, 120, Spin { speed })
  expect farthest(painting).x > 0.55 and farthest(painting).y * speed < -0.04
  expect marks(painting).all(mark => mark.x > 0.35)
}

test "on a shifted card, paint runs away from the spindle and not from the card's middle" {
  away = each(vec2(1, 0), vec2(0, -1))
  axis = away * -0.3
  var painting = painting_with([drop_at(0, 0), drop_at(axis.x, axis.y, :thin, :blue)])
  run_for(edit painting, 120, Spin { speed: 1, axis })
  expect farthest(painting).dot(away) > 0.12 and marks(painting).all(mark => mark.dot(away) > -0.05)

  // The drop on the spindle stays there, though the first short ray may have broken out of it.
  blue = marks(painting, :blue).map(mark => (mark - axis).length())
  expect blue.count(far => far >= 0.06) * 20 < blue.size and blue.all(far => far < 0.09)
}

test "after a second at 60 rpm, all of a drop on a shifted card's spindle is still there" {
  set_time_limit(120s)
  away = each(vec2(1, 0), vec2(0, -1))
  axis = away * -0.3
  var painting = Painting(u16(each(1..=20)))
  for dab in [drop_at(0, 0), drop_at(axis.x, axis.y, :thin, :blue)] { painting.dab(dab) }
  run_for(edit painting, 60, Spin { speed: 1, axis })
  blue = marks(painting, :blue)
  expect blue.size > 240 and blue.all(mark => (mark - axis).length() < 0.06)
  expect painting.tally().on_guard.of(:blue) == 0
}

test "thin paint runs farther than thick" {
  var thin = painting_with([drop_at(0.3, 0)]), thick = painting_with([drop_at(0.3, 0, :thick)])
  run_for(edit thin, 120, Spin { speed: 0.7 })
  run_for(edit thick, 120, Spin { speed: 0.7 })
  expect farthest(thin).x > farthest(thick).x + 0.03
}

test "thick paint is still thick wherever it has run to" {
  var painting = painting_with([drop_at(0.5, 0, :thick)])
  run_for(edit painting, 120, Spin { speed: 1.2 })
  expect farthest(painting).x > 0.65
  for place, depth in painting.card.depths {
    if depth > 0 { expect painting.card.stiffnesses[place] >= 2600 }
  }
}

// By hand: the film is pulled with about 1,024 to the east and 93 to the north, so it pushes north
// with 580 * (93 + 36) / 64 = 1,169. A dry cell that's wet all around grips with 256 * 5 = 1,280.
test "a shallow film never advances onto a dry cell that grips harder than it pushes" {
  var card = Card(List.filled(cell_count, 256))
  from = grid.place_at(126, 0) else panic("that's on the card")
  hole = grid.neighbor(from, :north)
  for toward in grid.Direction.all {
    place = grid.neighbor(hole, toward)
    card.pour(place, Mix.only(:red, if place == from { 580 } else { 1 }), Body.thick.stiffness)
  }

  var painting = Painting { card, surface: Surface(), steps: each(0..8) * 4 + 2 }
  painting.step_cell(from, Spin { speed: 1, surge: -0.3 })
  expect painting.card.depths[from] < 500 and painting.card.depths[hole] == 0
}

// The card is reversed for the second drop, so by itself that would bend the other way.
// Some of it breaks out and does, and how much depends on the paper, so this tries twelve sheets.
test "a later drop follows a wet track, and only while it's wet" {
  set_time_limit(120s)
  is_wet = each(true, false)
  var on_the_old_side = 0
  for seed in 1..=12 {
    var painting = Painting(u16(seed))
    painting.dab(drop_at(0.3, 0))
    run_for(edit painting, if is_wet { 150 } else { 1500 }, Spin { speed: 0.8 })
    painting.dab(Dab { ..drop_at(0.3, 0, :thin, :blue), depth: 1500 })
    run_for(edit painting, 200, Spin { speed: -0.8 })

    beyond = marks(painting, :blue).filter(mark => mark.x > 0.45)
    expect beyond.size > 200
    on_the_old_side += beyond.count(mark => mark.y < 0)
  }

  expect if is_wet { on_the_old_side > 12 * 50 } else { on_the_old_side == 0 }
}

// Puddles, discs and rays.

test "a stream that's left running on one spot of a still card spreads out, and doesn't pile up" {
  set_time_limit(120s)
  var painting = Painting(1)
  stream_for(edit painting, 16 * 60, thick_stream())
  expect (painting.card.depths.max() else 0) < 100_000
}

// A puddle's place is in cells from the card's middle, and its stream is up to twice the bottle's.
type Offset = Int where -120 <= it <= 120
type StreamDepth = Int where 2700 <= it <= 8000
type Lull = Int where 0 <= it < 16

test "on a still card a puddle is a round dome, wherever and whenever it's poured" (
  seed: u16,
  body: Body,
  x: Offset,
  y: Offset,
  depth: StreamDepth,
  lull: Lull,
) {
  set_time_limit(240s)
  var painting = Painting(seed)
  run_for(edit painting, lull, Spin {})
  middle = vec2(F32(x), F32(y)) / 252
  stream_for(edit painting, 300, Dab { ..thick_stream(), at: middle, depth: F32(depth), body })

  // How far the puddle reaches along twelve lines through its middle, from one edge to the other.
  painted = marks(painting)
  spans = List
    .filled_by(12, k => {
      way = shading.direction(F32(k) * math.pi / 12) * 252
      along = painted.map(mark => (mark - middle).dot(way).round().to_int_clamped()).sorted()
      along[along.size - 1] - along[0]
    })
    .sorted()
  expect spans[0] > 50 and spans[11] * 10 <= spans[0] * 11

  // From the stream's edge to near its own, it gets no deeper by any two cells outward.
  for picture in [painting.picture(:white), painting.quick_picture(:white)] {
    for at in painted.map(mark => mark * 252) {
      outward = at - middle * 252
      if 6 < outward.length() < F32(spans[0]) * 0.4 {
        farther = at + outward.normalize_or_zero() * 2
        expect wet_depth_at(picture, farther) <= wet_depth_at(picture, at)
      }
    }
  }
}

// `at` is in cells from the card's middle.
fn wet_depth_at(picture: Picture, at: Vec2) -> Int {
  cell_in(picture.words, place_near(at)).wet_depth
}

// The cell that's this many cells from the middle, and this fraction of the way around.
fn place_around(radius: Int, turns: F32) -> Place {
  place_near(shading.direction(turns * math.tau) * F32(radius))
}

// Whether there's paint at each of 2,000 places around a circle of this many cells' radius.
fn paint_around(painting: Painting, radius: Int) -> List<Bool> {
  List.filled_by(2000, k => {
    place = place_around(radius, F32(k) / 2000)
    painting.card.wet[place].total() + painting.card.dried[place].total() > 0
  })
}

// How many separate stretches of paint there are around a circle.
fn rays_in(circle: [Bool]) -> Int {
  List
    .filled_by(circle.size, k => circle[(k + 1) % circle.size] and not circle[k])
    .count(starts => starts)
}

test "a puddle breaks into separate rays" {
  var painting = painting_with([Dab { ..drop_at(0, 0), radius: 0.14 }])
  run_for(edit painting, 400, Spin { speed: 1 })
  circle = paint_around(painting, 130)
  expect rays_in(circle) >= 12 and circle.count(is_painted => is_painted) * 2 < circle.size
}

test "thick blue on thick red spreads into a round disc, in a ring that breaks into rays" {
  set_time_limit(240s)
  var rig = Rig(Setup { body: :thick, spout: :stream, rpm: 36, is_reversed: each(false, true) })
  rig.run(4 * 60, squeezing(Vec2.zero()))
  rig.setup.pigment = :blue
  rig.run(2 * 60, squeezing(Vec2.zero()))
  rig.setup.rpm = 60
  rig.run(12 * 60)

  painting = rig.world.painting
  edges = List
    .filled_by(72, line => {
      wet = List.filled_by(250, radius => painting.card.wet[place_around(radius, F32(line) / 72)])
      wet.find_where(mix => mix.of(:blue) <= mix.of(:red)) else panic("the blue has no edge")
    })
    .sorted()
  expect edges[71] * 5 <= edges[0] * 6 and edges[0] >= 70
  expect rays_in(paint_around(painting, 200)) >= 50
}

// Drying.

// The specks that have dried in each of the 25 cells around a place, on average.
fn dried_around(painting: Painting, x: Int, y: Int) -> F32 {
  places = List.filled_by(
    25,
    k => grid.place_at(x + k % 5 - 2, y + k / 5 - 2) else panic("that's on the card"),
  )
  F32(places.sum(place => painting.card.dried[place].total())) / 25
}

// These films are too shallow to run. By hand: in 160 steps a cell dries ten times, which is 28
// specks in still air, and 56 more for each card radius from the spindle at one turn a second.
// What stays wet is rounded down, which nearly always dries one more each time.
test "paint dries faster the farther it is from the spindle, and the faster the card turns" {
  (spin, at_middle, halfway_out) = each(
    (Spin {}, 38, 38),
    (Spin { speed: 1 }, 38, 66),
    (Spin { speed: -0.5 }, 38, 52),
    (Spin { speed: 1, axis: vec2(0.3, 0) }, 55, 49),
  )

  var painting = painting_with([
    Dab { ..drop_at(0, 0, :thick), depth: 100 },
    Dab { ..drop_at(0.5, 0, :thick), depth: 100 },
  ])
  run_for(edit painting, 160, spin)
  expect dried_around(painting, 0, 0).is_near(F32(at_middle), 1.5)
  expect dried_around(painting, 126, 0).is_near(F32(halfway_out), 1.5)
}

test "no wet cell goes 16 steps without drying a little" {
  var painting = painting_with([Dab { ..drop_at(0, 0, :thick), radius: 1.1, depth: 40 }])
  run_for(edit painting, 16, Spin { speed: 0.5 })
  for place, dried in painting.card.dried { expect (dried.total() > 0) == grid.is_on_card(place) }
}

// Counting, and what goes over the rim.

test "a drop's specks are all counted, even if it hangs over the rim" {
  whole_drop = painting_with([drop_at(0, 0)]).tally()
  half_off = painting_with([drop_at(1, 0)]).tally()
  expect whole_drop.wet == whole_drop.poured == half_off.poured
  expect half_off.wet.of(:red) > 200_000 and half_off.on_guard.of(:red) > 200_000
}

test "paint that runs off the card leaves in beads of its own color, from where it crossed the rim" {
  var painting = painting_with([drop_at(0, 0.9, :thin, :blue)]), spills = List<Spill>()
  for _ in 0..120 { spills.append(painting.step(Spin { speed: 1 })) }
  expect spills.all(spill => spill.at.y > 0.95 and spill.color.b > 0.6 and spill.color.r < 0.1)

  on_guard = painting.tally().on_guard.of(:blue)
  expect on_guard / 2 < spills.sum(spill => spill.specks) <= on_guard
}

test "once a drop has dried, all that it shed over the rim has flown to the guard" {
  var painting = painting_with([drop_at(0.85, 0)]), spills = List<Spill>()
  for _ in 0..600 { spills.append(painting.step(Spin { speed: 1.5 })) }
  expect painting.tally().wet == Mix {}
  expect spills.sum(spill => spill.specks) == painting.tally().on_guard.total() > 0
}

type Deed = drip(x: i8, y: i8, pigment: Pigment, body: Body) | turn(speed: i8, surge: i8, axis: i8)

fn carry_out(edit painting: Painting, deed: Deed) {
  match deed {
    :drip(x, y, pigment, body) => painting.dab(drop_at(F32(x) / 120, F32(y) / 120, body, pigment))
    :turn(speed, surge, axis) => {
      run_for(edit painting, 6, Spin {
        speed: F32(speed) / 85,
        surge: F32(surge) / 140,
        axis: vec2(F32(axis) / 420, 0),
      })
    }
  }
}

// This counts the cells afresh, and doesn't rely on the tally's running totals.
test "whatever is done to a painting, no speck is lost and no dried speck moves" (
  first: Deed,
  second: Deed,
  third: Deed,
) {
  set_time_limit(120s)
  var painting = painting_with([drop_at(0.5, 0), drop_at(0.53, 0, :thick, :blue), drop_at(0, 0.97)])
  for deed in [first, second] { carry_out(edit painting, deed) }
  dried_before = copy painting.card.dried
  carry_out(edit painting, third)

  var found = copy painting.tally().on_guard
  for place in 0..cell_count {
    found.add(painting.card.wet[place])
    found.add(painting.card.dried[place])
    if dried_before[place].total() > 0 {
      expect Pigment.all.all(
        color => painting.card.dried[place].of(color) >= dried_before[place].of(color)
      )
    }
  }

  expect found == painting.tally().poured
}

// The picture.

// The light that a cell of the picture gives back, as if its paint hid all of the paper.
fn seen_at(picture: Picture, place: Place) -> shading.Rgb {
  coat = shading.Rgba.from_bytes(cell_in(picture.words, place).coat)
  coat.rgb().map(density => (-density / coat.a * surface.darkest).exp())
}

// The later paint is thick, since a thin ray dries too shallow to hide much.
test "a later ray covers a dried one, and the rest of the dried picture stays as it was" {
  var painting = painting_with([drop_at(0.5, 0)])
  run_for(edit painting, 600, Spin { speed: 1.5 })
  expect painting.tally().wet == Mix {}
  before = painting.picture(:white)

  painting.dab(drop_at(0.5, 0, :thick, :blue))
  run_for(edit painting, 600, Spin { speed: -1.5 })
  expect painting.tally().wet == Mix {}
  after = painting.picture(:white)

  var covered = 0, left_alone = 0
  for place, dried in painting.card.dried {
    if dried.of(:blue) == 0 {
      expect cell_in(after.words, place) == cell_in(before.words, place)
      if dried.of(:red) > 20 {
        expect seen_at(after, place).r > 0.7 and seen_at(after, place).b < 0.15
        left_alone += 1
      }
    } else if dried.of(:red) > 20 and dried.of(:blue) > 80 {
      expect seen_at(after, place).b > 4 * seen_at(after, place).r
      covered += 1
    }
  }

  expect covered > 50 and left_alone > 50
}

test "even paint that isn't moving is all in the quick picture within eight steps" {
  var painting = painting_with([Dab { ..drop_at(0.3, 0.2, :thick, :blue), depth: 100 }])
  run_for(edit painting, 8, Spin {})
  picture = painting.quick_picture(:white)
  for place, depth in painting.card.depths {
    expect cell_in(picture.words, place).wet_depth == depth
    if depth > 20 {
      expect seen_at(picture, place).b > 0.6 and seen_at(picture, place).r < 0.05
    }
  }
}

// Writing a painting and reading it back.

fn read_back(painting: Painting) -> Painting {
  Painting.from_bytes(painting.to_bytes()) else panic("it can't be read back")
}

fn is_same(one: Painting, other: Painting) -> Bool {
  one.card == other.card
    and one.owner == other.owner
    and one.picture(:white) == other.picture(:white)
}

// The steps are an odd number, since the order of the cells and their turns both go by the step.
test "a painting that's read back goes on speck for speck as the original does" {
  set_time_limit(120s)
  var original = painting_with([drop_at(0.3, 0), drop_at(0, 0.97, :thick, :blue)])
  spin = Spin { speed: 0.8 }
  run_for(edit original, 31, spin)
  var copied = read_back(original)
  expect is_same(copied, original) and copied.owner == :viewer

  run_for(edit original, 600, spin)
  run_for(edit copied, 600, spin)
  expect is_same(copied, original)
    and copied.quick_picture(:white) == original.quick_picture(:white)
  expect copied.tally().on_guard.of(:red) > 0
}

type Flaw =
  | extra_wet_speck
  | extra_dried_speck
  | lost_from_guard
  | wrong_color
  | beyond_rim
  | too_deep
  | huge_counts
  | missing_cell
  | other_picture

fn spoil(edit saved: Saved, flaw: Flaw) {
  middle = grid.place_at(0, 0) else panic("that's on the card")
  edit card = saved.card
  match flaw {
    :extra_wet_speck => card.wet[middle].specks[0] += 1
    :extra_dried_speck => card.dried[middle].specks[0] += 1
    :lost_from_guard => card.tally.on_guard.specks[0] -= 1
    :wrong_color => card.wet[middle].specks.swap(0, 1)
    :beyond_rim => card.wet.swap(middle, 0)
    :too_deep => {
      heap = Mix.only(:red, 1 << 24)
      card.wet[middle].add(heap)
      card.tally.wet.add(heap)
      card.tally.poured.add(heap)
    }
    :huge_counts => card.dried.fill(Mix.only(:red, 1 << 56))
    :missing_cell => _ = card.grains.pop()
    :other_picture => saved.surface = Surface()
  }
}

test "a painting can't be read back if its counts don't add up, or it breaks another rule" {
  set_time_limit(120s)
  var painting = painting_with([drop_at(0, 0), drop_at(1, 0)])
  run_for(edit painting, 20, Spin {})
  var saved = painting.saved()
  spoil(edit saved, each(Flaw.all))
  expect Painting.from_bytes(bytes.encode(saved)) is none
}
