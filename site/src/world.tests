// This has the rig that the world's tests share, and the tests of time and the motor. The rest are
// in world/, by subject.
import shading { vec2 }
import ./picture { specks_at, specks_in }
import ./rules/card { Tally }
import ./rules/grid
import ./rules/paint { Body, Pigment }
import ./rules/spin
import ./setup { Rpm, Spout }

// A world with its controls, which a test steps as the page would.
pub data Rig { world: World, setup: Setup, viewing: Viewing = Viewing {} }

pub fn Rig.new(setup: Setup = Setup {}, seed: u16 = 1) -> Rig {
  Rig { world: World(seed, setup), setup }
}

// `seconds` is the length of each frame.
pub fn Rig.run(edit self, frames: Int, hand: Hand? = none, seconds: F32 = 1 / 60.0) {
  for _ in 0..frames { @world.step(seconds, edit @setup, @viewing, hand) }
}

pub fn squeezing(at: Vec2) -> Hand { Hand { at, is_squeezing: true } }

// One frame of a squeeze, and time for its drop to land.
pub fn Rig.drip(edit self, at: Vec2) {
  @run(1, squeezing(at))
  @run(8)
}

// A rig in which a stream has just been squirted at a place on the card.
pub fn squirted(setup: Setup, at: Vec2) -> Rig {
  var rig = Rig(Setup { ..setup, spout: :stream })
  rig.run(1, squeezing(rig.world.turntable.to_scene(at)), seconds: 1 / 30.0)
  rig.setup = setup
  rig
}

// For the next second, paint stays just as it lands, and neither runs nor dries.
pub fn Rig.put_off_paint(edit self) { @world.unspent = -1 }

pub fn Rig.call_attendant(edit self) { @world.set_attended(true, @setup) }
pub fn Rig.dismiss_attendant(edit self) { @world.set_attended(false, @setup) }

// The attendant has painted for a second, and is drawing a ring that's 76 cells from the middle.
pub fn attended() -> Rig {
  var rig = Rig()
  rig.call_attendant()
  rig.run(60, Hand { at: vec2(0.5, 0.5) })
  rig
}

// The attendant has begun the flower, whose first drop is in the air.
pub fn attended_with_a_drop_falling() -> Rig {
  var rig = Rig()
  rig.world.attendants_next_card = 2
  rig.call_attendant()
  while rig.world.bottle.falling.is_empty() { rig.run(1) }
  rig
}

// Calls the attendant, and waits until it has finished this many cards. The paint is put off and
// the frames are long, since whole paintings would take minutes.
pub fn Rig.let_attendant_finish(edit self, cards: Int) {
  @call_attendant()
  next_but_one = @world.attendants_next_card + cards + 1
  while @world.attendants_next_card < next_but_one {
    @put_off_paint()
    @run(1, seconds: 0.1)
  }
}

pub fn Rig.tally(self) -> Tally { @world.painting.tally() }
pub fn Rig.picture(self) -> Picture { @world.painting.picture(@world.paper) }

// Where the picture has any paint, in card radii from the card's middle.
pub fn Rig.marks(self) -> List<Vec2> {
  picture = @picture()
  var found = List<Vec2>()
  for place in 0..grid.cell_count {
    if specks_at(picture, place) > 0 { found.push(spin.position_of(place)) }
  }

  found
}

// This many cells, in card radii.
pub fn cells(count: F32) -> F32 { count / 252 }

// The hand's place and the shift are in hundredths of a card radius.
type Reach = Int where -130 <= it <= 130
pub type Shift = Int where -30 <= it <= 30

// Any squeeze, with any setting of the controls.
pub data Gesture {
  x: Reach,
  y: Reach,
  pigment: Pigment,
  body: Body,
  spout: Spout,
  rpm: Rpm,
  is_reversed: Bool,
  shift: Shift,
}

pub fn Gesture.setup(self) -> Setup {
  Gesture { pigment, body, spout, rpm, is_reversed, shift, .. } = self
  Setup { pigment, body, spout, rpm, is_reversed, shift: vec2(F32(shift) / 100, 0) }
}

pub fn Gesture.hand(self) -> Hand { squeezing(vec2(F32(@x), F32(@y)) / 100) }

// A number of frames.
pub type Wait = Int where 0 <= it <= 40

// The model works a turntable, a bottle and a painting by hand, one step to a frame.
test "the card gets all that leaves the bottle, once, and feels the motor as it really turns" (
  gestures: [Gesture; 3],
) {
  set_time_limit(120s)
  var rig = Rig()
  var turntable = Turntable(Setup {})
  var bottle = Bottle()
  var painting = Painting(1)
  for gesture in gestures {
    (chosen, hand) = (gesture.setup(), gesture.hand())
    rig.setup = chosen
    rig.run(5, hand)
    for _ in 0..5 {
      turntable.step(1 / 60.0, chosen)
      for dab in bottle.step(1 / 60.0, hand, chosen, turntable) { painting.dab(dab) }
      _ = painting.step(turntable.spin())
    }
  }

  expect painting.tally().poured.total() > 0 and rig.tally() == painting.tally()
  expect rig.picture() == painting.picture(:white)
}

test "paint at the card's middle stays there until the card is shifted, and then runs that way" {
  way = each(Vec2.zero(), vec2(1, 0), vec2(0, -1))
  var rig = squirted(Setup { rpm: 60 }, Vec2.zero())
  rig.setup.shift = way * 0.3
  rig.run(90)
  farthest = rig.marks().max_by(mark => mark.length()) else panic("the card is clean")
  expect if way == Vec2.zero() {
    farthest.length() < cells(6)
  } else {
    farthest.dot(way) > cells(45)
  }
}

test "slow motion turns the card a fifth as far" {
  var rig = Rig(Setup { rpm: 60 })
  rig.viewing.pace = :slow
  rig.run(60)
  expect rig.world.card_pose().angle.is_near(6.2832 / 5, 0.001)
}

test "the steady view, slow motion and the frame rate don't change what the paint does" {
  (viewing, frames, seconds) = each(
    (Viewing { is_steady: true }, 60, F32(1 / 60.0)),
    (Viewing { pace: :slow }, 300, F32(1 / 60.0)),
    (Viewing {}, 30, F32(1 / 30.0)),
    (Viewing {}, 144, F32(1 / 144.0)),
  )

  setup = Setup { rpm: 70, shift: vec2(0.2, 0.1) }
  var plain = squirted(setup, vec2(0.4, 0)), watched = squirted(setup, vec2(0.4, 0))
  plain.run(60)
  watched.viewing = viewing
  watched.run(frames, seconds: seconds)
  expect plain.marks().size > 150
  expect watched.tally() == plain.tally() and watched.picture() == plain.picture()
}

test "a card that's paused or slowed shows all of its paint" {
  var rig = squirted(Setup { rpm: 90, body: each(Body.all) }, vec2(0.5, 0))
  rig.run(each(0, 30))
  picture = rig.world.card_picture(Viewing { pace: each(:paused, :slow) })
  expect specks_in(picture) == rig.tally().wet.total() + rig.tally().dried.total() > 0
}
