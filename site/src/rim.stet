// Paint that runs over the card's rim is counted on the guard at once. To show it getting there,
// it's gathered into beads, and each flies off when it's heavy enough.
import math { tau }
import shading { Rgb, Vec2, random }
import ./rules/paint { Mix }
import ./surface

// A bead as it leaves. `at` is a place on the card.
pub data Spill { at: Vec2, specks: Size, color: Rgb }

type Bead { mix: Mix = Mix {}, most_specks: Int = 3000 }

const bead_count = 180

pub type Rim { beads: List<Bead>, spills: List<Spill> = [] }

pub fn Rim.new() -> Rim { Rim { beads: List.filled(bead_count, Bead {}) } }

pub fn Rim.gather(edit self, at: Vec2, flung: Mix) {
  sector = ((at.y.atan2(at.x) / tau + 0.5) * F32(bead_count)).to_int_clamped(0, bead_count - 1)
  edit bead = @beads[sector]
  bead.mix.add(flung)
  specks = bead.mix.total()
  if specks < bead.most_specks { return }

  @spills.push(Spill { at, specks, color: surface.color_of_mix(bead.mix) })

  // Most beads are small, and a few hang on until they're large.
  bead = Bead { most_specks: (2000 + random(specks + sector).powi(5) * 90_000).to_int_clamped() }
}

// The beads that have left since this was last called.
pub fn Rim.take_spills(edit self) -> List<Spill> { replace(edit @spills, []) }
