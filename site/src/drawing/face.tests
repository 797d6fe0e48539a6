import ../painting { Painting, stream_for, thick_stream }

// The lean that's drawn at each cell, by its place from the middle, where the paint is deep.
fn leans_in(picture: Picture) -> Map<(Int, Int), Vec2> {
  var leans = Map<(Int, Int), Vec2>()
  for y in -90..=90 {
    for x in -90..=90 {
      if cell_near(picture.words, x + 256, y + 256).wet_depth > 9000 {
        leans[(x, y)] = relief_at(picture.words, x + 256, y + 256).rg()
      }
    }
  }

  leans
}

// How far the lean swings to and fro along a line of 17 cells, apart from any smooth curve.
fn ripple(leans: Map<(Int, Int), Vec2>, x: Int, y: Int, dx: Int, dy: Int) -> F32? {
  var swing = Vec2.zero()
  for k, weight in [1, -4, 6, -4, 1] {
    swing += (try leans.get((x + dx * 4 * (k - 2), y + dy * 4 * (k - 2)))) * F32(weight)
  }

  swing.length() / 16
}

// A glint spans leans that are 0.6 apart, so ripples of 0.03 don't break one up.
test "a deep puddle is drawn as a smooth dome, at full speed and when it's paused or kept" {
  set_time_limit(240s)
  var painting = Painting(1)

  // This is to 5, 10, 20 and 40 seconds, and the odd steps catch the sweep at each of its corners.
  for steps in [301, 301, 601, 1201] {
    stream_for(edit painting, steps, thick_stream())
    for picture in [painting.quick_picture(:white), painting.picture(:white)] {
      leans = leans_in(picture)
      expect leans.size > 1500
      for (x, y), lean in leans {
        outward = vec2(F32(x), F32(y))
        if outward.length() > 5 { expect lean.dot(outward) > 0 }
        if outward.length() > 24 {
          for swing in [ripple(leans, x, y, 1, 0), ripple(leans, x, y, 0, 1)] {
            if swing is some(found) { expect found < 0.03 }
          }
        }
      }
    }
  }
}
