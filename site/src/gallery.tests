fn gallery_of(count: Int) -> Gallery {
  var gallery = Gallery()
  for _ in 0..count {
    gallery.add([], :white, Pose { center: Vec2.zero(), angle: 0 })
  }

  gallery
}

test "only the newest cards are kept" {
  expect gallery_of(11).cards.map(card => Int(card.number)) == [3, 4, 5, 6, 7, 8, 9, 10]
}

test "a finished card comes to rest on the screen and clear of the bowl, in any window" {
  corner = each(vec2(1.465, 1.465), vec2(1.9, 1.465), vec2(6, 1.465), vec2(1.465, 3))
  var gallery = gallery_of(8)
  gallery.step(2)
  for card in gallery.cards {
    pose = card.pose(corner, 1.43)
    expect pose.radius > 0.2 and pose.center.length() - pose.radius > 1.43
    expect pose.center.x.abs() + pose.radius < corner.x
      and pose.center.y.abs() + pose.radius < corner.y
  }
}
