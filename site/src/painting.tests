fn drop_at(x: F32, y: F32, body: Body = :thin, pigment: Pigment = :red) -> Dab {
  Dab { at: vec2(x, y), radius: 0.036, depth: 4200, pigment, body }
}

fn painting_with(dabs: [Dab]) -> Painting {
  var painting = Painting(1)
  for dab in dabs { painting.dab(dab) }
  painting
}

fn run_for(edit painting: Painting, steps: Int, spin: Spin) {
  for _ in 0..steps { _ = painting.step(spin) }
}

// Where there's any of this color, wet or dry.
fn marks(painting: Painting, pigment: Pigment = :red) -> List<Vec2> {
  var found = List<Vec2>()
  for place in 0..cell_count {
    if painting.card.wet[place].of(pigment) + painting.card.dried[place].of(pigment) > 0 {
      found.push(position_of(place))
    }
  }

  found
}

fn farthest(painting: Painting) -> Vec2 {
  marks(painting).max_by(mark => mark.length()) else panic("the card is clean")
}

test "on a still card, a drop stays a round spot" {
  var painting = painting_with([drop_at(0.4, 0)])
  run_for(edit painting, 60, Spin {})
  expect marks(painting).size > 240
  expect marks(painting).all(mark => (mark - vec2(0.4, 0)).length() < 0.05)
}

test "on a turning card, a drop runs outward and bends against the turn" {
  speed: F32 = each(1, -1)
  var painting = painting_with([drop_at(0.4, 0)])
  run_for(edit painting, 120, Spin { speed })
  expect farthest(painting).x > 0.55 and farthest(painting).y * speed < -0.04
  expect marks(painting).all(mark => mark.x > 0.35)
}

test "thin paint runs farther than thick" {
  var thin = painting_with([drop_at(0.3, 0)]), thick = painting_with([drop_at(0.3, 0, :thick)])
  run_for(edit thin, 120, Spin { speed: 0.7 })
  run_for(edit thick, 120, Spin { speed: 0.7 })
  expect farthest(thin).x > farthest(thick).x + 0.03
}

test "a drop's specks are all counted, even if it hangs over the rim" {
  whole_drop = painting_with([drop_at(0, 0)]).tally()
  half_off = painting_with([drop_at(1, 0)]).tally()
  expect whole_drop.wet == whole_drop.poured == half_off.poured
  expect half_off.wet.of(:red) > 200_000 and half_off.on_guard.of(:red) > 200_000
}

test "paint that runs off the card leaves in beads of its own color, from where it crossed the rim" {
  var painting = painting_with([drop_at(0, 0.9, :thin, :blue)]), spills = List<Spill>()
  for _ in 0..120 { spills.append(painting.step(Spin { speed: 1 })) }
  expect spills.all(spill => spill.at.y > 0.95 and spill.color.b > 0.6 and spill.color.r < 0.1)

  on_guard = painting.tally().on_guard.of(:blue)
  expect on_guard / 2 < spills.sum(spill => spill.specks) <= on_guard
}
