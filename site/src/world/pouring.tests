// Where the viewer's paint lands.
import shading { Vec2, direction, vec2 }
import ../bottle { Hand }
import ../rules/paint { Body }
import ../setup { Setup }
import ../world { Gesture, Rig, squeezing, squirted }

test "a tap drips, even on a frame that took no time" {
  var rig = Rig()
  rig.run(1, squeezing(Vec2.zero()), seconds: 0)
  expect rig.world.bottle.falling.size == 1
}

test "a drop that's still in the air doesn't land on the next card" {
  var rig = Rig()
  rig.run(1, squeezing(Vec2.zero()))
  rig.world.change_card(:white)
  rig.run(20)
  expect rig.tally().poured.total() == 0
}

test "a stream joins the places of one squeeze, but not those of two in a row" {
  is_new_squeeze = each(false, true)
  var rig = squirted(Setup { rpm: 0, spout: :stream }, vec2(-0.5, 0))
  rig.run(1, Hand { ..squeezing(vec2(0.5, 0)), is_new_squeeze })
  expect rig.marks().has(Vec2.zero()) == not is_new_squeeze
}

// The width, the height and the two diagonals of the paint around the card's middle, in cells.
fn spans(rig: Rig) -> List<F32> {
  painted = rig.marks()
  [vec2(1, 0), vec2(0, 1), vec2(1, 1), vec2(1, -1)].map(
    way => F32(painted.count(mark => mark.x * way.y == mark.y * way.x)) * way.length()
  )
}

test "a stream on a stopped card makes a round puddle" {
  set_time_limit(240s)
  (body, seconds, least_span) =
    each((Body.thin, 10, 75), (Body.thin, 40, 125), (Body.thick, 40, 140))
  var rig = Rig(Setup { rpm: 0, body, spout: :stream })
  rig.run(seconds * 60, squeezing(Vec2.zero()))
  rig.run(120)
  sorted = spans(rig).sorted_by(span => span.to_int_clamped())
  expect sorted[3] <= sorted[0] * 1.1 and sorted[0] > F32(least_span)
}

test "a stream that's held on one side of the guard doesn't wipe the stains from the other" {
  var rig = squirted(Setup { rpm: 90, spout: :stream }, vec2(-1.25, 0))
  rig.run(1)
  rig.run(150, squeezing(vec2(1.25, 0)))
  expect rig.world.spray.stains.any(stain => stain.at.x < 0)
}

// Four drops land in this time, and each may be a little off. The aim is clear of a shifted card.
test "a bottle that's held still over the guard stains just that spot, and only once over" (
  gesture: Gesture,
  angle: u8,
) {
  set_time_limit(120s)
  var rig = Rig(gesture.setup())
  aim = direction(F32(angle)) * 1.36
  rig.run(32, squeezing(aim))
  stains = rig.world.spray.stains
  expect 1 <= stains.size <= if gesture.spout == :stream { 1 } else { 4 }
  expect stains.all(stain => (stain.at - aim).length() < 0.006)
}
