import shading { vec2 }
import ./setup { Setup }

fn spill_at(x: F32, y: F32) -> Spill {
  Spill { at: vec2(x, y), specks: 9000, color: shading.white }
}

test "a droplet flies on in the way that the card was turning, and stains the wall" {
  setup = Setup {
    rpm: each(0, 30, 90),
    is_reversed: each(false, true),
    shift: vec2(each(0, 0.3), 0),
  }

  var spray = Spray()
  for _ in 0..20 { spray.throw(spill_at(1, 0), Turntable(setup)) }
  for _ in 0..120 { spray.step(1 / 60.0) }
  expect spray.droplets.is_empty() and spray.stains.size == 20
  for stain in spray.stains {
    expect wall_foot <= stain.at.length() <= wall_top and stain.at.x > 0
    expect shading.sign(stain.at.y) == shading.sign(setup.speed())
  }
}

test "the guard keeps only its newest stains" {
  var spray = Spray()
  for _ in 0..most_stains { spray.throw(spill_at(1, 0), Turntable(Setup { rpm: 0 })) }
  spray.step(2)
  spray.throw(spill_at(-1, 0), Turntable(Setup { rpm: 0 }))
  spray.step(2)
  expect spray.stains.size == most_stains and spray.stains[most_stains - 1].at.x < 0
}
