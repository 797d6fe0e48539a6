// Paint that runs over the card's rim is counted on the guard at once. To show it getting there,
// it's gathered into beads, and each flies off when it's heavy enough or no more is coming.
import math { tau }
import shading { Rgb, Vec2, random }
import ./rules/paint { Mix }
import ./surface

// A bead as it leaves. `at` is a place on the card.
pub data Spill { at: Vec2, specks: Size, color: Rgb }

// `at` is where paint last ran into it, which was `idle_steps` ago.
type Bead {
  mix: Mix = Mix {},
  most_specks: Int = 3000,
  at: Vec2 = Vec2.zero(),
  idle_steps: Int = 0,
}

const bead_count = 180
const most_idle_steps = 30

pub type Rim { beads: List<Bead>, spills: List<Spill> = [] }

pub fn Rim.new() -> Rim { Rim { beads: List.filled(bead_count, Bead {}) } }

pub fn Rim.gather(edit self, at: Vec2, flung: Mix) {
  sector = ((at.y.atan2(at.x) / tau + 0.5) * F32(bead_count)).to_int_clamped(0, bead_count - 1)
  edit bead = @beads[sector]
  bead.mix.add(flung)
  (bead.at, bead.idle_steps) = (at, 0)
  if bead.mix.total() >= bead.most_specks { @spills.push(bead.fly(sector)) }
}

// Ends a step of the paint, and returns the beads that have left in it.
pub fn Rim.step(edit self) -> List<Spill> {
  for sector in 0..bead_count {
    edit bead = @beads[sector]
    if bead.mix.total() == 0 { continue }
    bead.idle_steps += 1
    if bead.idle_steps >= most_idle_steps { @spills.push(bead.fly(sector)) }
  }

  replace(edit @spills, [])
}

// Leaves an empty bead in this one's place.
fn Bead.fly(edit self, sector: Int) -> Spill {
  spill = Spill { at: @at, specks: @mix.total(), color: surface.color_of_mix(@mix) }

  // Most beads are small, and a few hang on until they're large.
  most_specks = (2000 + random(spill.specks + sector).powi(5) * 90_000).to_int_clamped()
  self = Bead { most_specks }
  spill
}
