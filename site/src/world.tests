import bytes
import shading { vec2 }
import ./owner { Owner }
import ./rules/grid
import ./rules/paint { Body, Pigment }
import ./rules/spin
import ./setup { Rpm, Spout }
import ./viewing { Pace }

fn attended_world(edit setup: Setup) -> World {
  var world = World(1, setup)
  world.set_attended(true, setup)
  for _ in 0..60 {
    world.step(1 / 60.0, edit setup, Viewing {}, Hand { at: vec2(0.5, 0.5) })
  }

  world
}

test "the attendant paints with the viewer's controls, and ignores a hand that only hovers" {
  var setup = Setup {}
  world = attended_world(edit setup)
  expect world.attendant is not none and (setup.pigment, setup.rpm) == (:blue, 54)
  expect world.painting.tally().poured.of(:blue) > 0
}

test "the attendant leaves when the viewer squeezes the bottle or changes the setup" {
  var setup = Setup {}
  var world = attended_world(edit setup)
  is_squeezing = each(true, false)
  if not is_squeezing { setup.rpm = 10 }
  chosen = setup
  world.step(1 / 60.0, edit setup, Viewing {}, Hand { at: vec2(0.5, 0.5), is_squeezing })
  expect world.attendant is none and setup == chosen
}

test "a card with no paint on it isn't kept" {
  var world = World(1, Setup {})
  world.change_card(:black)
  expect world.gallery.cards.is_empty() and world.paper == :black
}

test "nothing moves, drips or dries while the world is paused" {
  var setup = Setup {}
  var world = attended_world(edit setup)
  (picture, tally, pose) = (world.painting.picture(), world.painting.tally(), world.card_pose())
  hand = Hand { at: vec2(0.5, 0.5), is_squeezing: each(false, true) }
  for _ in 0..30 {
    world.step(1 / 60.0, edit setup, Viewing { pace: :paused }, hand)
  }

  expect world.painting.picture() == picture and world.painting.tally() == tally
  expect world.card_pose() == pose and world.bottle.falling.is_empty()
}

test "slow motion turns the card a fifth as far" {
  var setup = Setup { rpm: 60 }
  var world = World(1, setup)
  for _ in 0..60 {
    world.step(1 / 60.0, edit setup, Viewing { pace: :slow }, none)
  }

  expect world.card_pose().angle.is_near(6.2832 / 5, 0.001)
}

test "a tap drips, even on a frame that took no time" {
  var setup = Setup {}
  var world = World(1, setup)
  world.step(0, edit setup, Viewing {}, Hand { at: vec2(0, 0), is_squeezing: true })
  expect world.bottle.falling.size == 1
}

test "a drop that's still in the air doesn't land on the next card" {
  var setup = Setup {}
  var world = World(1, setup)
  world.step(1 / 60.0, edit setup, Viewing {}, Hand { at: vec2(0, 0), is_squeezing: true })
  world.change_card(:white)
  for _ in 0..20 { world.step(1 / 60.0, edit setup, Viewing {}, none) }
  expect world.painting.tally().poured.total() == 0
}

fn run_for(
  edit world: World,
  frames: Int,
  setup: Setup,
  viewing: Viewing = Viewing {},
  seconds: F32 = 1 / 60.0,
) {
  var chosen = copy setup
  for _ in 0..frames { world.step(seconds, edit chosen, viewing, none) }
}

// A world in which a stream has just been squirted at a place on the card.
fn squirted_world(setup: Setup, at: Vec2) -> World {
  var world = World(1, setup), streaming = Setup { ..setup, spout: :stream }
  hand = Hand { at: world.turntable.to_scene(at), is_squeezing: true }
  world.step(1 / 30.0, edit streaming, Viewing {}, hand)
  world
}

// Where the picture has any paint, in cells from the card's middle.
fn marks(world: World) -> List<Vec2> {
  picture = world.painting.picture()
  var found = List<Vec2>()
  for place in 0..grid.cell_count {
    if picture[2 * place + 1] > 0 {
      found.push(vec2(F32(grid.x_of(place)), F32(grid.y_of(place))))
    }
  }

  found
}

test "paint at the card's middle stays there until the card is shifted, and then runs that way" {
  way = each(Vec2.zero(), vec2(1, 0), vec2(0, -1))
  var world = squirted_world(Setup { rpm: 60 }, Vec2.zero())
  run_for(edit world, 90, Setup { rpm: 60, shift: way * 0.3 })
  farthest = marks(world).max_by(mark => mark.length()) else panic("the card is clean")
  expect if way == Vec2.zero() { farthest.length() < 6 } else { farthest.dot(way) > 45 }
}

test "the steady view, slow motion and the frame rate don't change what the paint does" {
  (viewing, frames, seconds) = each(
    (Viewing { is_steady: true }, 60, F32(1 / 60.0)),
    (Viewing { pace: :slow }, 300, F32(1 / 60.0)),
    (Viewing {}, 30, F32(1 / 30.0)),
    (Viewing {}, 144, F32(1 / 144.0)),
  )

  setup = Setup { rpm: 70, shift: vec2(0.2, 0.1) }
  var plain = squirted_world(setup, vec2(0.4, 0)), watched = squirted_world(setup, vec2(0.4, 0))
  run_for(edit plain, 60, setup)
  run_for(edit watched, frames, setup, viewing, seconds)
  expect marks(plain).size > 150
  expect watched.painting.tally() == plain.painting.tally()
  expect watched.painting.picture() == plain.painting.picture()
}

test "a new speed or shift waits until the pause is over" {
  var world = World(1, Setup {})
  spin = world.turntable.spin()
  run_for(edit world, 30, Setup { rpm: 5, shift: vec2(0.2, 0) }, Viewing { pace: :paused })
  expect (world.turntable.spin().speed, world.turntable.spin().axis) == (spin.speed, spin.axis)
}

// The hand's place and the shift are in hundredths of a card radius.
type Reach = Int where -130 <= it <= 130
type Shift = Int where -30 <= it <= 30

data Gesture {
  x: Reach,
  y: Reach,
  pigment: Pigment,
  body: Body,
  spout: Spout,
  rpm: Rpm,
  is_reversed: Bool,
  shift: Shift,
}

fn Gesture.setup(self) -> Setup {
  Gesture { pigment, body, spout, rpm, is_reversed, shift, .. } = self
  Setup { pigment, body, spout, rpm, is_reversed, shift: vec2(F32(shift) / 100, 0) }
}

fn Gesture.hand(self) -> Hand {
  Hand { at: vec2(F32(@x), F32(@y)) / 100, is_squeezing: true }
}

// The model works a turntable, a bottle and a painting by hand, one step to a frame.
test "the card gets all that leaves the bottle, once, and feels the motor as it really turns" (
  gestures: [Gesture; 3],
) {
  set_time_limit(120s)
  var chosen = Setup {}
  var world = World(1, chosen)
  var turntable = Turntable(chosen)
  var bottle = Bottle()
  var painting = Painting(1)
  for gesture in gestures {
    chosen = gesture.setup()
    hand = gesture.hand()
    for _ in 0..5 {
      world.step(1 / 60.0, edit chosen, Viewing {}, hand)
      turntable.step(1 / 60.0, chosen)
      for dab in bottle.step(1 / 60.0, hand, chosen, turntable) { painting.dab(dab) }
      _ = painting.step(turntable.spin())
    }
  }

  expect painting.tally().poured.total() > 0 and world.painting.tally() == painting.tally()
  expect world.painting.picture() == painting.picture()
}

test "a finished card keeps its own paper and its picture, even if it's all dry" {
  setup = Setup { rpm: 90 }
  var world = squirted_world(setup, vec2(0.6, 0))
  run_for(edit world, 400, setup)
  expect world.painting.tally().wet.total() == 0

  picture = world.painting.picture()
  world.change_card(:black)
  run_for(edit world, 90, setup)
  expect world.gallery.cards.size == 1 and world.gallery.cards[0].paper == :white
  expect world.gallery.cards[0].picture == picture and marks(world).is_empty()
}

test "a card that's lifted just after a pour keeps all of that paint" {
  var world = squirted_world(Setup { rpm: 0, body: :thick }, Vec2.zero())
  tally = world.painting.tally()
  world.change_card(:white)
  expect specks_in(world.gallery.cards[0].picture) == tally.poured.total()
}

test "a card that's paused or slowed shows all of its paint" {
  setup = Setup { rpm: 90, body: each(Body.all) }
  var world = squirted_world(setup, vec2(0.5, 0))
  run_for(edit world, each(0, 30), setup)
  tally = world.painting.tally()
  picture = world.card_picture(Viewing { pace: each(:paused, :slow) })
  expect specks_in(picture) == tally.wet.total() + tally.dried.total() > 0
}

// The wet and the dried specks that a picture shows.
fn specks_in(picture: [u32]) -> Int {
  picture.chunks(2).map(cell => Int(cell[1] & 0xffff) + Int(cell[1] >> 16)).sum()
}

// The attendant is drawing a ring that's 76 cells from the middle.
test "taking over from the attendant's stream draws no line from there to the viewer's hand" {
  var setup = Setup {}
  var world = attended_world(edit setup)
  world.step(1 / 60.0, edit setup, Viewing {}, Hand { at: vec2(-0.8, 0), is_squeezing: true })
  expect marks(world).any(mark => mark.length() > 190)
  expect marks(world).count(mark => 110 < mark.length() < 190) == 0
}

type Wait = Int where 0 <= it <= 40

// The last frame is too short for the paint to take a step, so all that changes is what's poured.
test "the viewer's stream lands only where it's aimed, whatever the attendant was doing" (
  x: Shift,
  y: Shift,
  frames: Wait,
  is_steady: Bool,
) {
  set_time_limit(120s)
  var setup = Setup { spout: :stream }
  var world = World(1, setup)
  world.set_attended(true, setup)
  viewing = Viewing { is_steady }
  for _ in 0..frames { world.step(1 / 60.0, edit setup, viewing, none) }

  before = world.painting.picture()
  hand = Hand { at: vec2(F32(x), F32(y)) / 50, is_squeezing: true }
  world.step(1 / 240.0, edit setup, viewing, hand)
  after = world.painting.picture()
  expect after != before
  for place in 0..grid.cell_count {
    if after[2 * place + 1] != before[2 * place + 1] {
      expect (world.turntable.to_scene(spin.position_of(place)) - hand.at).length() < 0.017
    }
  }
}

test "a stream joins the places of one squeeze, but not those of two in a row" {
  is_new_squeeze = each(false, true)
  var setup = Setup { rpm: 0, spout: :stream }
  var world = squirted_world(setup, vec2(-0.5, 0))
  hand = Hand { at: vec2(0.5, 0), is_squeezing: true, is_new_squeeze }
  world.step(1 / 60.0, edit setup, Viewing {}, hand)
  expect marks(world).has(Vec2.zero()) == not is_new_squeeze
}

test "pausing leaves no gap in the ring that a stream is drawing" {
  var setup = Setup { rpm: 90, spout: :stream, body: :thick }
  var world = World(1, setup)
  hand = Hand { at: vec2(0.6, 0), is_squeezing: true }
  for pace in [Pace.full, :full, :paused, :full] {
    world.step(1 / 60.0, edit setup, Viewing { pace }, hand)
  }

  // The card turns by 0.157 in a frame, so this is halfway through the third frame's arc.
  middle = shading.direction(-0.393) * (0.6 * 252)
  expect marks(world).any(mark => (mark - middle).length() < 1)
}

fn squeeze_for(edit world: World, frames: Int, at: Vec2, setup: Setup, viewing: Viewing) {
  var chosen = copy setup
  for _ in 0..frames {
    world.step(1 / 60.0, edit chosen, viewing, Hand { at, is_squeezing: true })
  }
}

test "a stream that's moved during a pause leaves two puddles, with nothing between them" {
  setup = Setup { rpm: 0, spout: :stream }
  (left, right) = (vec2(-0.6, 0), vec2(0.6, 0))
  var world = World(1, setup)
  squeeze_for(edit world, 30, left, setup, Viewing {})

  // The move may come after the pause's last frame.
  squeeze_for(edit world, 5, each(left, right), setup, Viewing { pace: :paused })
  squeeze_for(edit world, 30, right, setup, Viewing {})
  painted = marks(world)
  expect painted.has(vec2(-151, 0)) and painted.has(vec2(151, 0))
  expect painted.all(mark => mark.length() > 0.3 * 252)
}

fn arc_with_a_pause(is_steady: Bool) -> List<Vec2> {
  setup = Setup { rpm: 18, spout: :stream }
  var world = World(1, setup)
  squeeze_for(edit world, 90, vec2(0.7, 0), setup, Viewing {})
  squeeze_for(edit world, 60, vec2(0.7, 0), setup, Viewing { pace: :paused, is_steady })
  squeeze_for(edit world, 60, vec2(0.7, 0), setup, Viewing { is_steady })
  marks(world)
}

test "turning on the steady view during a pause rules no line across a stream's arc" {
  expect arc_with_a_pause(true).all(mark => mark.length() > 0.6 * 252)

  // Without it, the arc is unbroken for all of the 270 degrees that the card turns by.
  arc = arc_with_a_pause(false)
  for degrees in 3..270 {
    on_arc = shading.direction(F32(degrees) * -0.017453) * (0.7 * 252)
    expect arc.any(mark => (mark - on_arc).length() < 1)
  }
}

test "a falling drop lands where it was aimed, though the view is turned during a pause" {
  setup = Setup { rpm: 0 }
  var world = World(1, Setup { rpm: 60 })
  run_for(edit world, 240, setup)
  aim = world.turntable.to_card(vec2(0.6, 0))
  expect (aim - vec2(0.6, 0)).length() > 0.5

  squeeze_for(edit world, 1, vec2(0.6, 0), setup, Viewing {})
  run_for(edit world, 60, setup, Viewing { pace: :paused, is_steady: true })
  run_for(edit world, 10, setup, Viewing { is_steady: true })
  painted = marks(world)
  expect painted.size > 100 and painted.all(mark => (mark / 252 - aim).length() < 0.06)
}

// A few frames in which the viewer holds the bottle at one place on the card.
type Aim = Int where -60 <= it <= 60
type FewFrames = Int where 1 <= it <= 4

data Spell { x: Aim, y: Aim, frames: FewFrames, pace: Pace, is_steady: Bool, is_squeezing: Bool }

fn distance_to_stroke(at: Vec2, from: Vec2, to: Vec2) -> F32 {
  along = (at - from).dot(to - from) / max((to - from).length_squared(), 1e-12)
  (at - from.mix(to, shading.saturate(along))).length()
}

// Each frame that runs carries the bottle over one stroke of the card. The paint's steps are put
// off, so it stays where it lands.
test "a stream lands all along the bottle's way while the world runs, and nowhere else" (
  rpm: Rpm,
  shift: Shift,
  spells: [Spell; 8],
) {
  set_time_limit(120s)
  var setup = Setup { rpm, spout: :stream, shift: vec2(F32(shift) / 100, 0) }
  var world = World(1, setup), strokes = List<(Vec2, Vec2)>(), running_hand: Hand? = none
  var is_pouring = false
  for spell in spells {
    hand = Hand { at: vec2(F32(spell.x), F32(spell.y)) / 130, is_squeezing: spell.is_squeezing }
    for _ in 0..spell.frames {
      before = world.turntable
      world.unspent = -1
      world.step(
        1 / 30.0,
        edit setup,
        Viewing { pace: spell.pace, is_steady: spell.is_steady },
        hand,
      )
      if spell.pace != :paused and hand.is_squeezing {
        end = world.turntable.to_card(hand.at)
        start = before.to_card((running_hand else hand).at)
        strokes.push((if is_pouring { start } else { end }, end))
      }

      is_pouring = hand.is_squeezing and (is_pouring or spell.pace != :paused)
      running_hand = if spell.pace == :paused { none } else { hand }
    }
  }

  painted = marks(world).map(mark => mark / 252)
  expect painted.all(at => strokes.any(((from, to)) => distance_to_stroke(at, from, to) < 0.017))
  for (from, to) in strokes {
    expect painted.any(at => (at - from.mix(to, 0.5)).length() < 0.01)
  }
}

// With no gesture the attendant paints, and it starts its first stream after about 28 frames.
fn painted_with_pauses(gesture: Gesture?, is_steady: Bool, pauses: [Bool]) -> World {
  var setup = gesture.map(chosen => chosen.setup()) else Setup {}
  var world = World(1, setup)
  hand = gesture.map(chosen => chosen.hand())
  if gesture is none {
    world.set_attended(true, setup)
    for _ in 0..25 {
      world.step(1 / 60.0, edit setup, Viewing { is_steady }, none)
    }
  }

  for is_paused in pauses {
    world.step(1 / 60.0, edit setup, Viewing { is_steady }, hand)
    if is_paused {
      world.step(1 / 60.0, edit setup, Viewing { is_steady, pace: :paused }, hand)
    }
  }

  world
}

test "a painting comes out the same, wherever it's paused" (
  gesture: Gesture?,
  is_steady: Bool,
  pauses: [Bool; 12],
) {
  set_time_limit(120s)
  plain = painted_with_pauses(gesture, is_steady, [false; 12])
  paused = painted_with_pauses(gesture, is_steady, pauses)
  expect plain.painting.tally().poured.total() > 0
  expect paused.painting.tally() == plain.painting.tally()
  expect paused.painting.picture() == plain.painting.picture()
}

test "a stream that's held on one side of the guard doesn't wipe the stains from the other" {
  setup = Setup { rpm: 90, spout: :stream }
  var world = squirted_world(setup, vec2(-1.25, 0)), chosen = copy setup
  run_for(edit world, 1, setup)
  for _ in 0..150 {
    world.step(1 / 60.0, edit chosen, Viewing {}, Hand { at: vec2(1.25, 0), is_squeezing: true })
  }

  expect world.spray.stains.any(stain => stain.at.x < 0)
}

// Four drops land in this time, and each may be a little off. The aim is clear of a shifted card.
test "a bottle that's held still over the guard stains just that spot, and only once over" (
  gesture: Gesture,
  angle: u8,
) {
  set_time_limit(120s)
  var setup = gesture.setup()
  var world = World(1, setup)
  hand = Hand { at: shading.direction(F32(angle)) * 1.36, is_squeezing: true }
  for _ in 0..32 { world.step(1 / 60.0, edit setup, Viewing {}, hand) }
  expect 1 <= world.spray.stains.size <= if setup.spout == :stream { 1 } else { 4 }
  expect world.spray.stains.all(stain => (stain.at - hand.at).length() < 0.006)
}

// Holds a stream on the middle of a centered card.
fn stream_for(edit world: World, seconds: Int, setup: Setup) {
  var streaming = Setup { ..setup, spout: :stream }
  hand = Hand { at: Vec2.zero(), is_squeezing: true }
  for _ in 0..seconds * 60 { world.step(1 / 60.0, edit streaming, Viewing {}, hand) }
}

// The width, the height and the two diagonals of the paint around the card's middle, in cells.
fn spans(world: World) -> List<F32> {
  painted = marks(world)
  [vec2(1, 0), vec2(0, 1), vec2(1, 1), vec2(1, -1)].map(
    way => F32(painted.count(mark => mark.x * way.y == mark.y * way.x)) * way.length()
  )
}

test "a stream on a stopped card makes a round puddle" {
  set_time_limit(240s)
  (body, seconds, least_span) =
    each((Body.thin, 10, 75), (Body.thin, 40, 125), (Body.thick, 40, 140))
  setup = Setup { rpm: 0, body }
  var world = World(1, setup)
  stream_for(edit world, seconds, setup)
  run_for(edit world, 120, setup)
  sorted = spans(world).sorted_by(span => span.to_int_clamped())
  expect sorted[3] <= sorted[0] * 1.1 and sorted[0] > F32(least_span)
}

// One frame of a squeeze, and time for its drop to land.
fn drip(edit world: World, edit setup: Setup, at: Vec2) {
  world.step(1 / 60.0, edit setup, Viewing {}, Hand { at, is_squeezing: true })
  for _ in 0..8 { world.step(1 / 60.0, edit setup, Viewing {}, none) }
}

// The last aim is just beyond the rim, and only the side of the drop or the stream is on the card.
test "a card is the viewer's once any of the viewer's paint has landed on it" {
  (x, owner) =
    each((F32(1.25), Owner.attendant), (F32(0.5), Owner.viewer), (F32(1.005), Owner.viewer))
  var setup = Setup {}
  var world = attended_world(edit setup)
  expect world.painting.owner() == :attendant

  setup.spout = each(Spout.all)
  drip(edit world, edit setup, vec2(x, 0))
  expect world.painting.owner() == owner

  world.change_card(:white)
  expect world.painting.owner() == :attendant
}

test "a drop of the attendant's is still the attendant's if it lands after the viewer takes over" {
  var setup = Setup {}
  var world = World(1, setup)
  world.attendants_next_card = 2
  world.set_attended(true, setup)
  while world.bottle.falling.is_empty() { world.step(1 / 60.0, edit setup, Viewing {}, none) }
  drip(edit world, edit setup, vec2(1.25, 0))
  expect world.attendant is none and world.painting.tally().wet.total() > 0
  expect world.painting.owner() == :attendant
}

// Calls the attendant, and waits until it has finished this many cards. The paint's steps are put
// off and the frames are long, since whole paintings would take minutes.
fn let_attendant_finish(edit world: World, edit setup: Setup, cards: Int) {
  world.set_attended(true, setup)
  next_but_one = world.attendants_next_card + cards + 1
  while world.attendants_next_card < next_but_one {
    world.unspent = -1
    world.step(0.1, edit setup, Viewing {}, none)
  }
}

fn numbers_of(world: World, owner: Owner) -> List<Int> {
  world.gallery.cards.filter(card => card.owner == owner).map(card => Int(card.number))
}

fn top_of_pile(world: World, pile: Int) -> Int? {
  world.gallery.cards.last_where(card => card.pile == pile).map(card => Int(card.number))
}

test "the viewer's card stays on top of its pile while the attendant paints twelve more" {
  set_time_limit(120s)
  var setup = Setup {}
  var world = World(1, setup)
  drip(edit world, edit setup, vec2(0.5, 0))
  picture = world.painting.picture()
  let_attendant_finish(edit world, edit setup, 12)
  expect numbers_of(world, :viewer) == [0] and top_of_pile(world, 0) == 0
  expect numbers_of(world, :attendant) == [6, 7, 8, 9, 10, 11, 12]
  expect world.gallery.cards.any(card => card.number == 0 and card.picture == picture)
}

test "one drop on the attendant's card keeps it on top while the attendant paints nine more" {
  set_time_limit(120s)
  var setup = Setup {}
  var world = attended_world(edit setup)
  setup.spout = :drops
  drip(edit world, edit setup, vec2(0.7, 0))
  let_attendant_finish(edit world, edit setup, 9)
  expect numbers_of(world, :viewer) == [0] and top_of_pile(world, 0) == 0
  expect numbers_of(world, :attendant) == [3, 4, 5, 6, 7, 8, 9]
}

test "on a counter that's full of the viewer's cards, only another of the viewer's is kept" {
  set_time_limit(120s)
  var setup = Setup {}
  var world = World(1, setup)
  for _ in 0..8 {
    drip(edit world, edit setup, vec2(0.5, 0))
    world.change_card(:white)
  }

  let_attendant_finish(edit world, edit setup, 1)
  for _ in 0..40 { world.step(0.1, edit setup, Viewing {}, none) }
  expect numbers_of(world, :viewer) == [0, 1, 2, 3, 4, 5, 6, 7]
  expect world.painting.tally().wet.total() > 0

  world.change_card(:white)
  world.set_attended(false, setup)
  drip(edit world, edit setup, vec2(0.5, 0))
  world.change_card(:white)
  expect numbers_of(world, :viewer) == [1, 2, 3, 4, 5, 6, 7, 8]
}

// The card as it comes back from being stored.
fn kept_from(world: World, setup: Setup) -> Kept {
  kept = world.keep(setup, Clock.now()) else panic("the card is clean")
  bytes.try_decode<Kept>(bytes.encode(kept)) else panic("it can't be read back")
}

fn opened(kept: Kept) -> Painting { kept.open() else panic("it's damaged") }

fn put_back(edit world: World, kept: Kept, edit setup: Setup) {
  var viewing = Viewing {}
  expect world.put_back(kept, edit setup, edit viewing)
}

test "one wet card can be put back twice, and tried at two speeds" {
  set_time_limit(240s)
  var setup = Setup { rpm: 0, body: :thick }
  var world = World(1, setup)
  stream_for(edit world, 4, setup)
  stream_for(edit world, 2, Setup { ..setup, pigment: :blue })
  (stopped, tally, picture) =
    (kept_from(world, setup), world.painting.tally(), world.painting.picture())
  for rpm in [Rpm(30), 90] {
    put_back(edit world, stopped, edit setup)
    expect setup.rpm == 0 and world.painting.picture() == picture
    setup.rpm = rpm
    run_for(edit world, 600, setup)
    tried = kept_from(world, setup)
    counts = opened(tried).tally()
    expect tried.rpm == rpm and counts.poured == tally.poured
    if rpm == 30 {
      expect counts.on_guard.total() == 0 and marks(world).all(mark => mark.length() < 252 / 3)
    } else {
      expect counts.on_guard.of(:red) > 0 and counts.on_guard.of(:blue) == 0
    }
  }

  expect opened(stopped).tally() == tally and opened(stopped).picture() == picture
}

fn half_a_second_after_a_drop(setup: Setup) -> World {
  var world = World(1, setup), chosen = copy setup
  drip(edit world, edit chosen, vec2(0.3, 0))
  run_for(edit world, 28, setup)
  world
}

// A painting's bytes have every cell's specks. The second world has other paper, and other frames.
test "a card that's put back goes on as the original did, and as if it had never been kept" {
  set_time_limit(120s)
  setup = Setup { rpm: 48 }
  var original = half_a_second_after_a_drop(setup), never_kept = half_a_second_after_a_drop(setup)
  kept = kept_from(original, setup)
  expect original.painting.tally().on_guard.total() == 0
  run_for(edit original, 600, setup)
  run_for(edit never_kept, 600, setup)
  expect original.painting.tally().on_guard.of(:red) > 0

  var chosen = Setup { rpm: 5, is_reversed: true, shift: vec2(0, 0.2) }
  var reloaded = World(2, chosen)
  put_back(edit reloaded, kept, edit chosen)
  run_for(edit reloaded, 300, chosen, seconds: 1 / 30.0)
  for world in [reloaded, never_kept] {
    expect world.painting.to_bytes() == original.painting.to_bytes()
    expect world.painting.tally() == original.painting.tally()
    expect world.painting.picture() == original.painting.picture()
  }
}

test "whatever the motor was doing, a card comes back with it and goes on the same" (
  before: Gesture,
  after: Gesture,
  frames: Wait,
) {
  set_time_limit(240s)
  var original = squirted_world(before.setup(), vec2(0.4, 0))
  run_for(edit original, frames, after.setup())
  var chosen = before.setup()
  var other = World(2, chosen)
  put_back(edit other, kept_from(original, after.setup()), edit chosen)
  expect (chosen.speed(), chosen.shift) == (after.setup().speed(), after.setup().shift)
  expect (chosen.pigment, chosen.body, chosen.spout) == (before.pigment, before.body, before.spout)
  expect other.card_pose() == original.card_pose()

  run_for(edit original, 10, after.setup())
  run_for(edit other, 10, chosen)
  expect other.painting.picture() == original.painting.picture()
}

test "a card that's put back is the attendant's until the viewer's paint lands on it" {
  set_time_limit(120s)
  var setup = Setup {}
  var world = attended_world(edit setup)
  (kept, tally) = (kept_from(world, setup), world.painting.tally())
  world.set_attended(false, setup)
  world.change_card(:black)
  setup.spout = :drops
  drip(edit world, edit setup, vec2(0.5, 0))
  mine = world.painting.picture()

  put_back(edit world, kept, edit setup)
  expect world.gallery.cards.any(card => card.owner == :viewer and card.picture == mine)
  expect world.painting.owner() == :attendant and world.paper == :white
  drip(edit world, edit setup, vec2(0.5, 0))
  expect world.painting.owner() == :viewer
  expect opened(kept).owner() == :attendant and opened(kept).tally() == tally
}

test "putting a card back sends the attendant away, and no falling paint lands on it" {
  var setup = Setup {}
  kept = kept_from(squirted_world(setup, vec2(0.5, 0)), setup)
  var world = World(1, setup)
  world.attendants_next_card = 2
  world.set_attended(true, setup)
  while world.bottle.falling.is_empty() { world.step(1 / 60.0, edit setup, Viewing {}, none) }
  put_back(edit world, kept, edit setup)
  run_for(edit world, 20, setup)
  expect world.attendant is none and world.painting.tally().poured == opened(kept).tally().poured
}

test "a card can't be kept if it's clean, or its only paint is on the guard or still falling" {
  var setup = Setup {}
  var world = World(1, setup)
  expect world.keep(setup, Clock.now()) is none
  drip(edit world, edit setup, vec2(1.25, 0))
  expect world.painting.tally().on_guard.total() > 0 and world.keep(setup, Clock.now()) is none
  world.step(1 / 60.0, edit setup, Viewing {}, Hand { at: Vec2.zero(), is_squeezing: true })
  expect world.bottle.falling.size == 1 and world.keep(setup, Clock.now()) is none
  run_for(edit world, 8, setup)
  expect world.keep(setup, Clock.now()) is not none
}

test "a damaged card isn't put back, and leaves the world as it was" {
  var setup = Setup {}, viewing = Viewing {}
  var world = squirted_world(setup, vec2(0.5, 0))
  sound = kept_from(world, setup)
  damaged = each(
    Kept { ..sound, painting: sound.painting[..1000] },
    Kept { ..sound, shift: vec2(0.5, 0) },
    Kept { ..sound, turntable: Turntable(Setup { shift: vec2(F32.nan(), 0) }) },
  )

  expect not world.put_back(damaged, edit setup, edit viewing)
  expect world.gallery.cards.is_empty() and world.painting.to_bytes() == sound.painting
  expect setup == Setup {} and viewing == Viewing {}
}
