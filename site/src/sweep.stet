// The order in which a step visits the cells. Paint runs faster in that order, so over eight steps
// it mustn't favor any direction.
import ./rules/flow { Depth }
import ./rules/grid { Place, cell_count, side }

// The grid is cut into square tiles. One that has paint this deep holds a heap.
pub const tile_side = 8
const heap_depth = 2000

// One row or column of a tile. Each of its cells is `along` places after the last.
pub data Line { first: Place, along: i16 }

pub fn Line.cell(self, k: Int) -> Place { @first + k * @along }

// These lines have each wet cell just once.
pub fn lines(depths: [Depth], step: Size) -> List<Line> {
  // Each step starts from the next of the four corners, and mirrors the grid to suit.
  corner = [0, cell_count - 1, side - 1, cell_count - side][step % 4]
  right: i16 = if corner % side == 0 { 1 } else { -1 }
  down: i16 = if corner < side { side } else { -side }

  // Rows would sweep a heap into an oval, so it goes by columns for half of the time. Lines that
  // were longer than a tile would make it a diamond.
  (along, across) = if step % 8 < 4 { (right, down) } else { (down, right) }

  var found = List<Line>(), shallow_tiles = List<Place>()
  for top in 0..side by tile_side {
    for left in 0..side by tile_side {
      tile = (top * side + left) ^ corner
      deepest = deepest_in_tile(depths, tile)
      if deepest >= heap_depth {
        for k in 0..tile_side { found.push(Line { first: tile + k * across, along }) }
      } else if deepest > 0 {
        shallow_tiles.push(tile)
      }
    }

    // Shallow paint goes by whole rows, since that's much the quickest way through memory.
    for k in 0..tile_side {
      for tile in shallow_tiles { found.push(Line { first: tile + k * down, along: right }) }
    }

    shallow_tiles.clear()
  }

  found
}

// The depth of the deepest wet paint in the tile that has this cell.
fn deepest_in_tile(depths: [Depth], place: Place) -> Int {
  top_left = place - place % tile_side - place / side % tile_side * side
  var deepest = 0
  for row in 0..tile_side {
    start = top_left + row * side
    for depth in depths[start..start + tile_side] { deepest = max(deepest, depth) }
  }

  deepest
}
