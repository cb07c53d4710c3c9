// The drift that settles at once where Snow is painted.
import ./grid { Cell, cell_count, columns, rows }
import ./ice { Ice }
import ./spot { Spot, cell_side }

// A drift is this many millimeters deep, and reaches this many centimeters from the finger.
const depth = 5000
const radius = 12_000

// The cells whose centers are within reach of a spot.
pub fn cells_under(spot: Spot) -> List<Cell> {
  claim every cell in 0..cell_count { result.has(cell) == reaches(spot, cell) }

  (column, row) = (spot.x / cell_side, spot.y / cell_side)
  span = radius / cell_side + 1
  var cells = List<Cell>()
  for y in max(row - span, 0)..min(row + span + 1, rows) {
    for x in max(column - span, 0)..min(column + span + 1, columns) {
      (east, south) =
        (x * cell_side + cell_side / 2 - spot.x, y * cell_side + cell_side / 2 - spot.y)
      if east * east + south * south <= radius * radius { cells.push(y * columns + x) }
    }
  }

  cells
}

pub fn settle(edit ice: Ice, cells: [Cell]) {
  claim ice.continues(old ice) and ice.melted == old ice.melted
  claim every cell in 0..cell_count {
    before = (old ice).depth(cell)
    ice.depth(cell) == if cells.has(cell) and before < 5 * 1000 { 5 * 1000 } else { before }
  }

  for cell in cells {
    if ice.depth(cell) < depth { ice.add_snow(cell, depth - ice.depth(cell)) }
  }
}

// The cell's center is within 120 meters of the spot.
pub spec fn reaches(spot: Spot, cell: Int) -> Bool {
  (east, south) =
    ((cell % columns * 50 + 25) * 100 - spot.x, (cell / columns * 50 + 25) * 100 - spot.y)
  east * east + south * south <= 120 * 100 * 120 * 100
}
