// The square grid of cells that the round card is cut from. x runs right and y runs down.

pub const side = 512
pub const cell_count = side * side

// The card stops short of the grid's border, so each of its cells has all eight neighbors.
pub const card_radius = 252

// Cells are numbered row by row, from the top left.
pub type Place = Int where 0 <= it < cell_count

// A fraction, such as a nearness or a cosine, is counted in 1,024 parts.
pub const unit = 1 << unit_bits
pub const unit_bits = 10

// `nearness` is `unit` divided by the length of the step.
pub table Direction | dx: i8 | dy: i8 | nearness: u16 {
  east              | 1      | 0      | 1024
  southeast         | 1      | 1      | 724
  south             | 0      | 1      | 1024
  southwest         | -1     | 1      | 724
  west              | -1     | 0      | 1024
  northwest         | -1     | -1     | 724
  north             | 0      | -1     | 1024
  northeast         | 1      | -1     | 724
}

// The cell that's this far from the card's center, or none if that's off the card.
pub fn place_at(x: Int, y: Int) -> Place? {
  claim (result is none) == (x * x + y * y >= card_radius * card_radius)
  claim if result is some(place) { x_of(place) == x and y_of(place) == y and is_on_card(place) }

  if x.abs() >= card_radius or y.abs() >= card_radius { return none }
  place = (y + side / 2) * side + x + side / 2
  if is_on_card(place) { place } else { none }
}

// These two are measured from the card's center.
pub fn x_of(place: Place) -> Int { place % side - side / 2 }
pub fn y_of(place: Place) -> Int { place / side - side / 2 }

pub fn is_on_card(place: Place) -> Bool {
  (x, y) = (x_of(place), y_of(place))
  x * x + y * y < card_radius * card_radius
}

// The grid wraps around at its border, where no paint ever comes.
pub fn neighbor(place: Place, toward: Direction) -> Place {
  claim if is_on_card(place) {
    x_of(result) == x_of(place) + toward.dx and y_of(result) == y_of(place) + toward.dy
  }

  (place + Int(toward.dy) * side + Int(toward.dx) + cell_count) % cell_count
}

// A cell and its eight neighbors are nine different cells.
pub proof fn neighbors_differ(place: Place) {
  claim every toward: Direction { neighbor(place, toward) != place }
  claim every one: Direction {
    every other: Direction {
      one == other or neighbor(place, one) != neighbor(place, other)
    }
  }
}
