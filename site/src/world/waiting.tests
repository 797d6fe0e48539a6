// What stands still in a pause, and how a stream or a drop goes on afterward.
import shading { Vec2, direction, saturate, vec2 }
import ../bottle { Hand }
import ../setup { Rpm, Setup }
import ../viewing { Pace, Viewing }
import ../world { Gesture, Rig, Shift, attended, cells, squeezing }

test "nothing moves, drips or dries while the world is paused" {
  var rig = attended()
  (picture, tally, pose) = (rig.picture(), rig.tally(), rig.world.card_pose())
  rig.viewing.pace = :paused
  rig.run(30, Hand { at: vec2(0.5, 0.5), is_squeezing: each(false, true) })
  expect rig.picture() == picture and rig.tally() == tally
  expect rig.world.card_pose() == pose and rig.world.bottle.falling.is_empty()
}

test "a new speed or shift waits until the pause is over" {
  var rig = Rig()
  before = rig.world.turntable.spin()
  (rig.setup, rig.viewing.pace) = (Setup { rpm: 5, shift: vec2(0.2, 0) }, :paused)
  rig.run(30)
  after = rig.world.turntable.spin()
  expect (after.speed, after.axis) == (before.speed, before.axis)
}

// Pauses for some frames, and then goes back to the pace from before.
fn pause(edit rig: Rig, frames: Int, hand: Hand? = none) {
  rig.viewing.pause_or_resume()
  rig.run(frames, hand)
  rig.viewing.pause_or_resume()
}

test "pausing leaves no gap in the ring that a stream is drawing" {
  var rig = Rig(Setup { rpm: 90, spout: :stream, body: :thick })
  hand = squeezing(vec2(0.6, 0))
  rig.run(2, hand)
  pause(edit rig, 1, hand)
  rig.run(1, hand)

  // The card turns by 0.157 in a frame, so this is halfway through the third frame's arc.
  middle = direction(-0.393) * 0.6
  expect rig.marks().any(mark => (mark - middle).length() < cells(1))
}

test "a stream that's moved during a pause leaves two puddles, with nothing between them" {
  var rig = Rig(Setup { rpm: 0, spout: :stream })
  (left, right) = (squeezing(vec2(-0.6, 0)), squeezing(vec2(0.6, 0)))
  rig.run(30, left)

  // The move may come after the pause's last frame.
  pause(edit rig, 5, each(left, right))
  rig.run(30, right)
  painted = rig.marks()
  expect painted.has(vec2(cells(-151), 0)) and painted.has(vec2(cells(151), 0))
  expect painted.all(mark => mark.length() > 0.3)
}

fn arc_with_a_pause(is_steady: Bool) -> List<Vec2> {
  var rig = Rig(Setup { rpm: 18, spout: :stream })
  hand = squeezing(vec2(0.7, 0))
  rig.run(90, hand)
  rig.viewing.is_steady = is_steady
  pause(edit rig, 60, hand)
  rig.run(60, hand)
  rig.marks()
}

test "turning on the steady view during a pause rules no line across a stream's arc" {
  expect arc_with_a_pause(true).all(mark => mark.length() > 0.6)

  // Without it, the arc is unbroken for all of the 270 degrees that the card turns by.
  arc = arc_with_a_pause(false)
  for degrees in 3..270 {
    on_arc = direction(F32(degrees) * -0.017453) * 0.7
    expect arc.any(mark => (mark - on_arc).length() < cells(1))
  }
}

test "a falling drop lands where it was aimed, though the view is turned during a pause" {
  var rig = Rig(Setup { rpm: 60 })
  rig.setup.rpm = 0
  rig.run(240)
  aim = rig.world.turntable.to_card(vec2(0.6, 0))
  expect (aim - vec2(0.6, 0)).length() > 0.5

  rig.run(1, squeezing(vec2(0.6, 0)))
  rig.viewing.is_steady = true
  pause(edit rig, 60)
  rig.run(10)
  painted = rig.marks()
  expect painted.size > 100 and painted.all(mark => (mark - aim).length() < 0.06)
}

type Aim = Int where -60 <= it <= 60
type FewFrames = Int where 1 <= it <= 4

// A few frames in which the viewer holds the bottle at one place.
data Spell { x: Aim, y: Aim, frames: FewFrames, pace: Pace, is_steady: Bool, is_squeezing: Bool }

fn distance_to_stroke(at: Vec2, from: Vec2, to: Vec2) -> F32 {
  along = (at - from).dot(to - from) / max((to - from).length_squared(), 1e-12)
  (at - from.mix(to, saturate(along))).length()
}

// Each frame that runs carries the bottle over one stroke of the card.
test "a stream lands all along the bottle's way while the world runs, and nowhere else" (
  rpm: Rpm,
  shift: Shift,
  spells: [Spell; 8],
) {
  set_time_limit(120s)
  var rig = Rig(Setup { rpm, spout: :stream, shift: vec2(F32(shift) / 100, 0) })
  var strokes = List<(Vec2, Vec2)>(), running_hand: Hand? = none, is_pouring = false
  for spell in spells {
    hand = Hand { at: vec2(F32(spell.x), F32(spell.y)) / 130, is_squeezing: spell.is_squeezing }
    rig.viewing = Viewing { pace: spell.pace, is_steady: spell.is_steady }
    for _ in 0..spell.frames {
      before = rig.world.turntable
      rig.put_off_paint()
      rig.run(1, hand, seconds: 1 / 30.0)
      if spell.pace != :paused and hand.is_squeezing {
        end = rig.world.turntable.to_card(hand.at)
        start = before.to_card((running_hand else hand).at)
        strokes.push((if is_pouring { start } else { end }, end))
      }

      is_pouring = hand.is_squeezing and (is_pouring or spell.pace != :paused)
      running_hand = if spell.pace == :paused { none } else { hand }
    }
  }

  painted = rig.marks()
  expect painted.all(at => strokes.any(((from, to)) => distance_to_stroke(at, from, to) < 0.017))
  for (from, to) in strokes {
    expect painted.any(at => (at - from.mix(to, 0.5)).length() < 0.01)
  }
}

// With no gesture the attendant paints, and it starts its first stream after about 28 frames.
fn painted_with_pauses(gesture: Gesture?, is_steady: Bool, pauses: [Bool]) -> Rig {
  var rig = Rig(gesture.map(chosen => chosen.setup()) else Setup {})
  rig.viewing.is_steady = is_steady
  hand = gesture.map(chosen => chosen.hand())
  if gesture is none {
    rig.call_attendant()
    rig.run(25)
  }

  for is_paused in pauses {
    rig.run(1, hand)
    if is_paused { pause(edit rig, 1, hand) }
  }

  rig
}

test "a painting comes out the same, wherever it's paused" (
  gesture: Gesture?,
  is_steady: Bool,
  pauses: [Bool; 12],
) {
  set_time_limit(120s)
  plain = painted_with_pauses(gesture, is_steady, [false; 12])
  paused = painted_with_pauses(gesture, is_steady, pauses)
  expect plain.tally().poured.total() > 0
  expect paused.tally() == plain.tally() and paused.picture() == plain.picture()
}
