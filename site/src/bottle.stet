// The squeeze bottle, and the paint on its way from there to the card.
import shading { Vec2, direction, random, vec2 }
import ./owner { Owner }
import ./painting { Dab }
import ./rules/paint { Body }
import ./setup { Setup }
import ./turntable { Turntable }

// Where in the scene someone is aiming the bottle. One squeeze can end and the next begin between
// two frames, so the first frame of each is marked.
pub data Hand {
  at: Vec2,
  is_squeezing: Bool = false,
  is_new_squeeze: Bool = false,
  owner: Owner = :viewer,
}

// A drop in the air. Its dab's place is in the scene, and `fallen` runs from 0 to 1.
pub data Drop { dab: Dab, fallen: F32 = 0 }

// `stream_end` is the place on the card where the stream last landed, if it's running.
// `has_waited` says that the world has stood still since then.
pub type Bottle {
  pub readonly hand: Hand? = none,
  pub readonly falling: List<Drop> = [],
  pub readonly stream_end: Vec2? = none,
  has_waited: Bool = false,
  until_next_drop: F32 = 0,
  drop_count: Size = 0,
}

pub fn Bottle.new() -> Bottle { Bottle {} }

const seconds_to_fall: F32 = 0.1

// Thick paint comes out in fatter drops, and less often. Radii are in card radii.
data Nozzle { seconds_apart: F32, drop_radius: F32, stream_radius: F32, depth: F32 }

table nozzle_for(body: Body) -> Nozzle {
  :thin  => Nozzle { seconds_apart: 0.13, drop_radius: 0.034, stream_radius: 0.016, depth: 4200 }
  :thick => Nozzle { seconds_apart: 0.21, drop_radius: 0.044, stream_radius: 0.021, depth: 5600 }
}

// Returns the paint that has landed in this time, by its place on the card.
pub fn Bottle.step(
  edit self,
  seconds: F32,
  hand: Hand?,
  setup: Setup,
  turntable: Turntable,
) -> List<Dab> {
  @hand = hand
  @until_next_drop -= seconds
  var landed = @let_drops_fall(seconds, turntable)
  stream_start = @stream_end.take()
  some(Hand { at, is_squeezing: true, is_new_squeeze: _, owner }) = hand else {
    @let_go()
    return landed
  }

  if setup.spout == :stream {
    end = turntable.to_card(at)
    landed.append(stream(stream_start else end, end, seconds, setup, owner))
    (@stream_end, @until_next_drop) = (end, 0)
  } else if @until_next_drop <= 0 {
    @release_drop(at, setup, owner)
  }

  landed
}

// Takes the place of a step while the world stands still, for whatever reason. The bottle may be
// moved meanwhile, so its stream has to `resume`.
pub fn Bottle.wait(edit self) { @has_waited = true }

// Keeps up with the hand and the view, without pouring. If the view has `turned` the card, the
// falling drops stay over their places on it.
pub fn Bottle.follow(edit self, hand: Hand?, turned: F32) {
  @hand = hand
  if hand?.is_squeezing != true { @let_go() }
  for edit drop in @falling { drop.dab.at = drop.dab.at.rotate(direction(turned)) }
}

// After a wait, a stream goes on from where the bottle now is, however it got there. The attendant
// waits along with the world, so only the viewer can have moved it.
pub fn Bottle.resume(edit self, hand: Hand?, turntable: Turntable) {
  if @has_waited and @stream_end is not none and hand is some(held) and held.owner == :viewer {
    @stream_end = turntable.to_card(held.at)
  }

  @has_waited = false
}

// Ends a squeeze, so that the next one drips at once and its stream isn't joined to the last.
pub fn Bottle.let_go(edit self) { (@stream_end, @until_next_drop) = (none, 0) }

// No two drops are quite the same size, or land in quite the same place.
fn Bottle.release_drop(edit self, at: Vec2, setup: Setup, owner: Owner) {
  nozzle = nozzle_for(setup.body)
  @drop_count += 1
  seed = @drop_count * 3
  dab = Dab {
    at: at + (vec2(random(seed), random(seed + 1)) - 0.5) * 0.008,
    radius: nozzle.drop_radius * (0.88 + random(seed + 2) * 0.24),
    depth: nozzle.depth,
    pigment: setup.pigment,
    body: setup.body,
    owner,
  }

  @falling.push(Drop { dab })
  @until_next_drop += nozzle.seconds_apart
}

fn Bottle.let_drops_fall(edit self, seconds: F32, turntable: Turntable) -> List<Dab> {
  for edit drop in @falling { drop.fallen += seconds / seconds_to_fall }
  landed = @falling.filter(drop => drop.fallen >= 1)
  @falling.retain(drop => drop.fallen < 1)
  landed.map(drop => Dab { ..drop.dab, at: turntable.to_card(drop.dab.at) })
}

// The stream lays down this many of its nozzle's depths in a second, however far it's spread.
const stream_rate: F32 = 42

// A line of overlapping dabs, so that the stream is unbroken however fast the card goes by.
fn stream(from: Vec2, to: Vec2, seconds: F32, setup: Setup, owner: Owner) -> List<Dab> {
  nozzle = nozzle_for(setup.body)
  count = ((to - from).length() / nozzle.stream_radius * 2).to_int_clamped(0, 500) + 1
  List.filled_by(count, k => Dab {
    at: from.mix(to, F32(k + 1) / F32(count)),
    radius: nozzle.stream_radius,
    depth: nozzle.depth * stream_rate * seconds / F32(count),
    pigment: setup.pigment,
    body: setup.body,
    owner,
  })
}
