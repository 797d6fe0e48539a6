fn gallery_of(count: Int) -> Gallery {
  var gallery = Gallery()
  for _ in 0..count {
    gallery.add(Picture { paper: :white, words: [] }, :viewer, Pose {
      center: Vec2.zero(),
      angle: 0,
    })
  }

  gallery
}

test "only the newest of the viewer's cards are kept" {
  expect gallery_of(11).cards.map(card => Int(card.number)) == [3, 4, 5, 6, 7, 8, 9, 10]
}

test "a finished card comes to rest on the screen and clear of the bowl, in any window" {
  corner = each(vec2(1.465, 1.465), vec2(1.9, 1.465), vec2(6, 1.465), vec2(1.465, 3))
  var gallery = gallery_of(8)
  gallery.step(2)
  for card in gallery.cards {
    pose = card.pose(corner, 1.43)
    expect pose.radius > 0.2 and pose.center.length() - pose.radius > 1.43
    expect pose.center.x.abs() + pose.radius < corner.x
      and pose.center.y.abs() + pose.radius < corner.y
  }
}

// A plain model, which keeps each pile as a list from the bottom up.
data Laid { number: Int, owner: Owner }

fn lay(edit piles: [List<Laid>], card: Laid) {
  all = piles.flat_map(pile => pile).sorted_by(other => other.number)
  var place = all.size % 4
  if all.size == 8 {
    attendants_oldest = all.first_where(other => other.owner == :attendant)
    if attendants_oldest is none and card.owner == :attendant { return }
    leaving = attendants_oldest else all[0]
    place = piles.find_where(pile => pile.has(leaving)) else panic("it's in some pile")
    piles[place].retain(other => other != leaving)
  }

  goes_under = card.owner == :attendant and piles[place].any(other => other.owner == :viewer)
  piles[place].insert(if goes_under { 0 } else { piles[place].size }, card)
}

test "the cards lie in the four corners just as a plain model's do" (owners: [Owner; 24]) {
  var gallery = Gallery(), piles = List.filled(4, List<Laid>())
  for number, owner in owners {
    gallery.add(Picture { paper: :white, words: [u32(number)] }, owner, Pose {
      center: Vec2.zero(),
      angle: 0,
    })

    gallery.step(2)
    lay(edit piles, Laid { number, owner })
    for k, corner in [vec2(-1.6, -1.2), vec2(1.6, -1.2), vec2(1.6, 1.2), vec2(-1.6, 1.2)] {
      there =
        gallery.cards.filter(card => (card.pose(vec2(2, 1.5), 1.43).center - corner).length() < 0.5)
      expect there.map(card => Laid { number: card.picture.words[0], owner: card.owner })
        == piles[k]
    }
  }
}
