// The attendant at work, and the viewer taking the bottle over.
import shading { vec2 }
import ../bottle { Hand }
import ../owner { Owner }
import ../picture { cell_in }
import ../rules/grid
import ../rules/spin
import ../setup { Setup, Spout }
import ../world { Rig, Shift, Wait, attended, attended_with_a_drop_falling, cells, squeezing }

test "the attendant paints with the viewer's controls, and ignores a hand that only hovers" {
  rig = attended()
  expect rig.world.attendant is not none and (rig.setup.pigment, rig.setup.rpm) == (:blue, 54)
  expect rig.tally().poured.of(:blue) > 0
}

test "the attendant leaves when the viewer squeezes the bottle or changes the setup" {
  var rig = attended()
  is_squeezing = each(true, false)
  if not is_squeezing { rig.setup.rpm = 10 }
  chosen = rig.setup
  rig.run(1, Hand { at: vec2(0.5, 0.5), is_squeezing })
  expect rig.world.attendant is none and rig.setup == chosen
}

test "taking over from the attendant's stream draws no line from there to the viewer's hand" {
  var rig = attended()
  rig.run(1, squeezing(vec2(-0.8, 0)))
  expect rig.marks().any(mark => mark.length() > cells(190))
  expect rig.marks().count(mark => cells(110) < mark.length() < cells(190)) == 0
}

// The last frame is too short for the paint to take a step, so all that changes is what's poured.
test "the viewer's stream lands only where it's aimed, whatever the attendant was doing" (
  x: Shift,
  y: Shift,
  frames: Wait,
  is_steady: Bool,
) {
  set_time_limit(120s)
  var rig = Rig(Setup { spout: :stream })
  rig.viewing.is_steady = is_steady
  rig.call_attendant()
  rig.run(frames)

  before = rig.picture()
  aim = vec2(F32(x), F32(y)) / 50
  rig.run(1, squeezing(aim), seconds: 1 / 240.0)
  after = rig.picture()
  expect after != before
  for place in 0..grid.cell_count {
    (was, now) = (cell_in(before.words, place), cell_in(after.words, place))
    if (now.wet_depth, now.dried_depth) != (was.wet_depth, was.dried_depth) {
      expect (rig.world.turntable.to_scene(spin.position_of(place)) - aim).length() < 0.017
    }
  }
}

// The last aim is just beyond the rim, and only the side of the drop or the stream is on the card.
test "a card is the viewer's once any of the viewer's paint has landed on it" {
  (x, owner) =
    each((F32(1.25), Owner.attendant), (F32(0.5), Owner.viewer), (F32(1.005), Owner.viewer))
  var rig = attended()
  expect rig.world.painting.owner() == :attendant

  rig.setup.spout = each(Spout.all)
  rig.drip(vec2(x, 0))
  expect rig.world.painting.owner() == owner

  rig.world.change_card(:white)
  expect rig.world.painting.owner() == :attendant
}

test "a drop of the attendant's is still the attendant's if it lands after the viewer takes over" {
  var rig = attended_with_a_drop_falling()
  rig.drip(vec2(1.25, 0))
  expect rig.world.attendant is none and rig.tally().wet.total() > 0
  expect rig.world.painting.owner() == :attendant
}
