// Everything that moves. None of it is kept on the GPU, so it outlasts losing that.
import shading { Vec2 }
import ./attendant { Attendant }
import ./bottle { Bottle, Hand }
import ./gallery { Gallery, Pose }
import ./kept { Kept }
import ./painting { Painting }
import ./picture { Paper, Picture }
import ./setup { Setup }
import ./spray { Spray }
import ./turntable { Turntable }
import ./viewing { Viewing }

const paint_step: F32 = 1 / 60.0

// `unspent` is the time that has passed since the paint's last step.
pub type World {
  pub readonly painting: Painting,
  pub readonly paper: Paper = :white,
  pub readonly turntable: Turntable,
  pub readonly bottle: Bottle = Bottle(),
  pub readonly spray: Spray = Spray(),
  pub readonly gallery: Gallery = Gallery(),
  pub readonly attendant: Attendant? = none,
  attendants_next_card: Size = 0,
  seed: u16,
  unspent: F32 = paint_step / 2,
}

pub fn World.new(seed: u16, setup: Setup) -> World {
  World { painting: Painting(seed), turntable: Turntable(setup), seed }
}

pub fn World.card_pose(self) -> Pose {
  Pose { center: @turntable.to_scene(Vec2.zero()), angle: @turntable.angle }
}

// Whether a card of the viewer's is on the turntable or the counter.
pub fn World.has_viewers_card(self) -> Bool {
  @painting.owner() == :viewer or @gallery.cards.any(card => card.owner == :viewer)
}

// At full speed the paint needs the time, and the eye can't tell that some of it is shown late.
pub fn World.card_picture(self, viewing: Viewing) -> Picture {
  if viewing.pace == :full { @painting.quick_picture(@paper) } else { @painting.picture(@paper) }
}

fn World.is_painted(self) -> Bool {
  tally = @painting.tally()
  tally.wet.total() + tally.dried.total() > 0
}

// Puts a clean card on the turntable.
pub fn World.change_card(edit self, paper: Paper) {
  @seed = @seed +% 1
  @put_on(Painting(@seed), paper)
}

// Rinses the guard too. If the card that was there is painted, it goes to the counter.
fn World.put_on(edit self, take painting: Painting, paper: Paper) {
  if @is_painted() {
    @gallery.add(@painting.picture(@paper), @painting.owner(), @card_pose())
  }

  (@painting, @paper, @spray, @bottle) = (painting, paper, Spray(), Bottle())
}

// A copy of the turntable's card, or none if there's no paint on it.
pub fn World.keep(self, setup: Setup, at: Moment) -> Kept? {
  claim (result is not none) == @is_painted()
  claim if result is some(kept) {
    @painting.is_written_as(kept.painting)
      and kept.paper == @paper
      and identical(kept.turntable, @turntable)
      and identical(
        (kept.rpm, kept.is_reversed, kept.shift),
        (setup.rpm, setup.is_reversed, setup.shift),
      )
  }

  if not @is_painted() { return none }
  Kept {
    at,
    paper: @paper,
    rpm: setup.rpm,
    is_reversed: setup.is_reversed,
    shift: setup.shift,
    turntable: @turntable,
    painting: @painting.to_bytes(),
  }
}

// Puts a copy of a kept card on the turntable, and pauses. Returns false if it's damaged.
pub fn World.put_back(edit self, kept: Kept, edit setup: Setup, edit viewing: Viewing) -> Bool {
  claim every was: Painting {
    if was.is_written_as(kept.painting) and kept.could_turn() {
      result and @painting.is_copy_of(was)
    }
  }

  claim if result {
    @paper == kept.paper
      and identical(@turntable, kept.turntable)
      and identical(
        (setup.rpm, setup.is_reversed, setup.shift),
        (kept.rpm, kept.is_reversed, kept.shift),
      )
      and (setup.pigment, setup.body, setup.spout) == old (setup.pigment, setup.body, setup.spout)
      and viewing.pace == :paused
      and @attendant is none
      and @bottle.falling.is_empty()
  }

  painting = kept.open() else return false
  @put_on(painting, kept.paper)
  (@turntable, @attendant) = (kept.turntable, none)
  setup = Setup { ..setup, rpm: kept.rpm, is_reversed: kept.is_reversed, shift: kept.shift }
  viewing.set_pace(:paused)
  true
}

// An attendant who's called back starts on the next routine, and not on the same one again.
pub fn World.set_attended(edit self, is_attended: Bool, setup: Setup) {
  if not is_attended { @attendant = none }
  if is_attended and @attendant is none { @attendant = Attendant(setup, @attendants_next_card) }
}

// The attendant leaves as soon as the viewer squeezes the bottle or changes the setup.
pub fn World.step(edit self, seconds: F32, edit setup: Setup, viewing: Viewing, hand: Hand?) {
  is_taking_over = @attendant is not none and hand?.is_squeezing == true
  if is_taking_over or hand?.is_new_squeeze == true { @bottle.let_go() }
  if is_taking_over or @attendant?.setup != setup { @attendant = none }
  attendants_hand = @let_attendant_work(seconds, edit setup, viewing)
  holding = if @attendant is none { hand } else { attendants_hand }
  @gallery.step(seconds)
  if viewing.pace == :paused {
    @wait()
    @follow_viewer(seconds, setup, viewing, holding)
  } else {
    @run(seconds, setup, viewing, holding)
  }
}

// This is called on each frame in which the paint stands still. There are three reasons for that:
// - It's paused. The viewer can still see the world and reach into it, so the page goes on calling
//   `step`, which calls this, and lets the view turn and the bottle follow the hand.
// - There's no GPU. Nothing can be seen, so the page calls this in place of `step`. A squeeze goes
//   on afterward if it's still held, but a tap in the meantime is forgotten.
// - The album is open. That's the same, except that opening it has ended any squeeze.
pub fn World.wait(edit self) { @bottle.wait() }

// All that a pause leaves moving on the turntable. A steady view still eases the card upright.
fn World.follow_viewer(edit self, real_seconds: F32, setup: Setup, viewing: Viewing, hand: Hand?) {
  angle_before = @turntable.angle
  @turntable.step(real_seconds, setup, viewing)
  @bottle.follow(hand, turned: @turntable.angle - angle_before)
}

fn World.let_attendant_work(edit self, seconds: F32, edit setup: Setup, viewing: Viewing) -> Hand? {
  var attendant = try @attendant.take()
  if attendant.step(seconds * viewing.pace.rate) is some(paper) { @change_card(paper) }
  (setup, @attendants_next_card) = (attendant.setup, attendant.next_card)
  hand = Hand { ..attendant.hand, at: @turntable.from_room(attendant.hand.at) }
  @attendant = attendant

  // In a steady view, a bottle that's resting beside the card would only whirl around it.
  if viewing.is_steady and hand.at.length() > 1 { none } else { hand }
}

fn World.run(edit self, real_seconds: F32, setup: Setup, viewing: Viewing, hand: Hand?) {
  // A stream resumes before the card turns, so that it covers this frame's turn and leaves no gap.
  @bottle.resume(hand, @turntable)
  @turntable.step(real_seconds, setup, viewing)

  seconds = real_seconds * viewing.pace.rate
  @spray.step(seconds)
  landed = @bottle.step(seconds, hand, setup, @turntable)
  for dab in landed { @painting.dab(dab) }

  // A stream's earlier dabs have been carried on by the card, so only its last is under the bottle.
  if landed.last() is some(dab) { @spray.catch_miss(dab, @turntable) }

  // The paint's steps are all the same length, whatever the screen's frame rate.
  @unspent += seconds
  while @unspent >= paint_step {
    for spill in @painting.step(@turntable.spin()) { @spray.throw(spill, @turntable) }
    @unspent -= paint_step
  }
}
