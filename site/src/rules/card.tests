fn even_card() -> Card { Card(List.filled(cell_count, 256)) }

fn at(x: Int, y: Int) -> Place { grid.place_at(x, y) else panic("that's off the card") }

test "paint is counted on the card, or on the guard if it misses" {
  var card = even_card()
  card.pour(at(3, 4), Mix.only(:red, 500), 640)
  card.pour(none, Mix.only(:blue, 70), 640)
  expect card.wet[at(3, 4)] == Mix.only(:red, 500)
  expect card.tally == Tally {
    poured: Mix { specks: [500, 0, 0, 70, 0, 0] },
    wet: Mix.only(:red, 500),
    on_guard: Mix.only(:blue, 70),
  }
}

test "thick and thin paint blend in proportion" {
  var card = even_card()
  card.pour(at(0, 0), Mix.only(:red, 300), 600)
  card.pour(at(0, 0), Mix.only(:blue, 100), 2600)
  expect card.film(at(0, 0)) == Film { depth: 400, stiffness: 1100 }
}

test "paint stiffens as it dries, and every trace dries in the end" {
  var card = even_card()
  mix = Mix { specks: [96, 1, 0, 31, 0, 0] }
  card.pour(at(0, 0), mix, 640)
  expect card.dry(at(0, 0), 8) == Mix { specks: [6, 1, 0, 2, 0, 0] }
  expect card.film(at(0, 0)) == Film { depth: 119, stiffness: 656 }

  for _ in 0..15 { _ = card.dry(at(0, 0), 8) }
  expect card.dried[at(0, 0)] == mix
  expect card.tally == Tally { poured: mix, dried: mix }
}
