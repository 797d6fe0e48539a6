fn visits(depths: [Depth], step: Size) -> List<Place> {
  lines(depths, step).flat_map(line => List.filled_by(tile_side, k => line.cell(k)))
}

test "a step visits each wet cell once, however deep it is" (
  wet: List<(Place, Depth)>,
  step: Size,
) {
  var depths: List<Depth> = List.filled(cell_count, 0)
  for (place, depth) in wet { depths[place] = depth }
  visited = visits(depths, step)
  expect Set.of(visited).size == visited.size
  expect wet.all(((place, _)) => depths[place] == 0 or visited.has(place))
}

test "over eight steps, a cell in a heap goes before each of its neighbors as often as after" {
  var depths: List<Depth> = List.filled(cell_count, 0)
  middle = grid.place_at(3, 4) else panic("that's on the card")
  depths[middle] = 5000
  next = grid.neighbor(middle, each(grid.Direction.all))
  orders = List.filled_by(8, step => visits(depths, step).filter(at => at == middle or at == next))
  expect orders.count(order => order == [middle, next]) == 4
  expect orders.count(order => order == [next, middle]) == 4
}
