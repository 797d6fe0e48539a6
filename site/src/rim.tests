import ./rules/paint { Pigment }

// Some paint crosses the rim at one of four places, and then some steps pass.
data Trickle { quarter: u8, specks: u16, steps: u8 }

fn spills_of(edit rim: Rim, trickles: [Trickle], pigment: Pigment) -> List<Spill> {
  var spills = List<Spill>()
  for trickle in trickles {
    at = shading.direction(F32(trickle.quarter % 4) * tau / 4)
    rim.gather(at, Mix.only(pigment, trickle.specks))
    for _ in 0..trickle.steps % 40 { spills.append(rim.step()) }
  }

  for _ in 0..30 { spills.append(rim.step()) }
  spills
}

test "all that crosses the rim flies within half a second of the last of it, in its own color" (
  first: List<Trickle>,
  second: List<Trickle>,
) {
  var rim = Rim()
  for (trickles, pigment) in [(first, Pigment.red), (second, Pigment.blue)] {
    spills = spills_of(edit rim, trickles, pigment)
    expect spills.sum(spill => spill.specks) == trickles.sum(trickle => Int(trickle.specks))
    for spill in spills {
      expect spill.specks > 0 and spill.at.length().is_near(1, 0.001)
      expect spill.color.r.is_near(surface.color_of(pigment).r, 0.001)
    }
  }
}
