// How far Card.run's loop has got, once it has dealt with the first `done` directions.
part of card

// Those neighbors that are on the card have had their shares, and no other cell has gained or lost,
// apart from the one that's running.
spec fn Card.has_passed_paint(
  self,
  before: Card,
  from: Place,
  shares: [Int; 8],
  done: Int,
) -> Bool {
  neighbors_have_shares = every toward: Direction {
    to = neighbor(from, toward)
    if Int(toward) < done and grid.is_on_card(to) {
      every k in 0..pigment_count {
        @wet[to].specks[k]
          == before.wet[to].specks[k] + before.wet[from].specks[k] * shares[Int(toward)] / whole
      }
    } else {
      @wet[to] == before.wet[to]
    }
  }

  neighbors_have_shares and every other in 0..cell_count {
    other == from
      or @wet[other] == before.wet[other]
      or any toward: Direction { other == neighbor(from, toward) }
  }
}

// Those neighbors have blended what they got, and no other cell's stiffness has changed.
spec fn Card.has_passed_stiffness(self, before: Card, from: Place, done: Int) -> Bool {
  neighbors_have_blended = every toward: Direction {
    to = neighbor(from, toward)
    if Int(toward) < done {
      added = @depths[to] - before.depths[to]
      is_blend(@stiffnesses[to], before.film(to), added, before.stiffnesses[from])
    } else {
      @stiffnesses[to] == before.stiffnesses[to]
    }
  }

  neighbors_have_blended and every other in 0..cell_count {
    @stiffnesses[other] == before.stiffnesses[other]
      or any toward: Direction { other == neighbor(from, toward) }
  }
}
