// Keeping a card, and putting it back on the turntable.
import bytes
import shading { Vec2, vec2 }
import ../kept { Kept }
import ../painting { Painting }
import ../setup { Rpm, Setup }
import ../turntable { Turntable }
import ../viewing { Viewing }
import ../world { Gesture, Rig, Wait, attended, attended_with_a_drop_falling, squeezing, squirted }

fn try_to_keep(rig: Rig) -> Kept? { rig.world.keep(rig.setup, Clock.now()) }

// The card as it comes back from being stored.
fn kept_from(rig: Rig) -> Kept {
  kept = try_to_keep(rig) else panic("the card is clean")
  bytes.try_decode<Kept>(bytes.encode(kept)) else panic("it can't be read back")
}

fn opened(kept: Kept) -> Painting { kept.open() else panic("it's damaged") }

// Puts a card back, and ends the pause that follows.
fn put_back(edit rig: Rig, kept: Kept) {
  expect rig.world.put_back(kept, edit rig.setup, edit rig.viewing)
  rig.viewing.pause_or_resume()
}

test "a card can't be kept if it's clean, or its only paint is on the guard or still falling" {
  var rig = Rig()
  expect try_to_keep(rig) is none
  rig.drip(vec2(1.25, 0))
  expect rig.tally().on_guard.total() > 0 and try_to_keep(rig) is none
  rig.run(1, squeezing(Vec2.zero()))
  expect rig.world.bottle.falling.size == 1 and try_to_keep(rig) is none
  rig.run(8)
  expect try_to_keep(rig) is not none
}

test "one wet card can be put back twice, and tried at two speeds" {
  set_time_limit(240s)
  var rig = Rig(Setup { rpm: 0, body: :thick, spout: :stream })
  rig.run(240, squeezing(Vec2.zero()))
  rig.setup.pigment = :blue
  rig.run(120, squeezing(Vec2.zero()))
  (stopped, tally, picture) = (kept_from(rig), rig.tally(), rig.picture())
  for rpm in [Rpm(30), 90] {
    put_back(edit rig, stopped)
    expect rig.setup.rpm == 0 and rig.picture() == picture
    rig.setup.rpm = rpm
    rig.run(600)
    tried = kept_from(rig)
    counts = opened(tried).tally()
    expect tried.rpm == rpm and counts.poured == tally.poured
    if rpm == 30 {
      expect counts.on_guard.total() == 0 and rig.marks().all(mark => mark.length() < 1 / 3.0)
    } else {
      expect counts.on_guard.of(:red) > 0 and counts.on_guard.of(:blue) == 0
    }
  }

  expect opened(stopped).tally() == tally and opened(stopped).picture(stopped.paper) == picture
}

fn half_a_second_after_a_drop() -> Rig {
  var rig = Rig(Setup { rpm: 48 })
  rig.drip(vec2(0.3, 0))
  rig.run(28)
  rig
}

// A painting's bytes have every cell's specks. The second world has other paper, and other frames.
test "a card that's put back goes on as the original did, and as if it had never been kept" {
  set_time_limit(120s)
  var original = half_a_second_after_a_drop(), never_kept = half_a_second_after_a_drop()
  kept = kept_from(original)
  expect original.tally().on_guard.total() == 0
  original.run(600)
  never_kept.run(600)
  expect original.tally().on_guard.of(:red) > 0

  var reloaded = Rig(Setup { rpm: 5, is_reversed: true, shift: vec2(0, 0.2) }, seed: 2)
  put_back(edit reloaded, kept)
  reloaded.run(300, seconds: 1 / 30.0)
  for rig in [reloaded, never_kept] {
    expect rig.world.painting.to_bytes() == original.world.painting.to_bytes()
    expect rig.tally() == original.tally() and rig.picture() == original.picture()
  }
}

test "whatever the motor was doing, a card comes back with it and goes on the same" (
  before: Gesture,
  after: Gesture,
  frames: Wait,
) {
  set_time_limit(240s)
  var original = squirted(before.setup(), vec2(0.4, 0))
  original.setup = after.setup()
  original.run(frames)
  var other = Rig(before.setup(), seed: 2)
  put_back(edit other, kept_from(original))
  chosen = other.setup
  expect (chosen.speed(), chosen.shift) == (after.setup().speed(), after.setup().shift)
  expect (chosen.pigment, chosen.body, chosen.spout) == (before.pigment, before.body, before.spout)
  expect other.world.card_pose() == original.world.card_pose()

  original.run(10)
  other.run(10)
  expect other.picture() == original.picture()
}

test "a card that's put back is the attendant's until the viewer's paint lands on it" {
  set_time_limit(120s)
  var rig = attended()
  (kept, tally) = (kept_from(rig), rig.tally())
  rig.dismiss_attendant()
  rig.world.change_card(:black)
  rig.setup.spout = :drops
  rig.drip(vec2(0.5, 0))
  mine = rig.picture()

  put_back(edit rig, kept)
  expect rig.world.gallery.cards.any(card => card.owner == :viewer and card.picture == mine)
  expect rig.world.painting.owner() == :attendant and rig.world.paper == :white
  rig.drip(vec2(0.5, 0))
  expect rig.world.painting.owner() == :viewer
  expect opened(kept).owner() == :attendant and opened(kept).tally() == tally
}

test "putting a card back sends the attendant away, and no falling paint lands on it" {
  kept = kept_from(squirted(Setup {}, vec2(0.5, 0)))
  var rig = attended_with_a_drop_falling()
  put_back(edit rig, kept)
  rig.run(20)
  expect rig.world.attendant is none and rig.tally().poured == opened(kept).tally().poured
}

test "a damaged card isn't put back, and leaves the world as it was" {
  var rig = squirted(Setup {}, vec2(0.5, 0))
  sound = kept_from(rig)
  damaged = each(
    Kept { ..sound, painting: sound.painting[..1000] },
    Kept { ..sound, shift: vec2(0.5, 0) },
    Kept { ..sound, turntable: Turntable(Setup { shift: vec2(F32.nan(), 0) }) },
  )

  expect not rig.world.put_back(damaged, edit rig.setup, edit rig.viewing)
  expect rig.world.gallery.cards.is_empty() and rig.world.painting.to_bytes() == sound.painting
  expect rig.setup == Setup {} and rig.viewing == Viewing {}
}
