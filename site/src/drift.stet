// The drift that settles at once where Snow is painted.
import ./grid { Cell, cell_count, columns, rows }
import ./ice { Ice }
import ./spot { Spot, cell_side }

// A drift is this many millimeters deep, and reaches this many centimeters from the finger.
const depth = 5000
const radius = 12_000

// The cells whose centers are within reach of a spot.
pub fn cells_under(spot: Spot) -> List<Cell> {
  claim every cell in 0..cell_count { result.has(cell) == reaches(spot, cell) }

  (row, span) = (spot.y / cell_side, radius / cell_side + 1)
  (first, end) = (max(row - span, 0) * columns, min(row + span + 1, rows) * columns)
  var cells = List<Cell>()
  for cell in first..end {
    invariant every other in 0..cell_count {
      cells.has(other) == (first <= other < cell and reaches(spot, other))
    }

    if Spot.center_of(cell).is_within(radius, spot) { cells.push(cell) }
  }

  cells
}

// Tops up each of these cells that has less than a drift's depth.
pub fn settle(edit ice: Ice, cells: [Cell]) {
  claim ice.continues(old ice) and ice.melted == old ice.melted
  claim every cell in 0..cell_count {
    before = (old ice).depth(cell)
    ice.depth(cell) == if cells.has(cell) and before < 5 * 1000 { 5 * 1000 } else { before }
  }

  for cell in cells {
    if ice.depth(cell) < depth { ice.add_snow(cell, depth - ice.depth(cell)) }
  }
}

// The cell's center is within 120 meters of the spot.
pub spec fn reaches(spot: Spot, cell: Int) -> Bool {
  // So only the nearest rows need to be searched.
  claim if result { (cell / columns - spot.y / cell_side).abs() <= 3 }

  (east, south) =
    ((cell % columns * 50 + 25) * 100 - spot.x, (cell / columns * 50 + 25) * 100 - spot.y)
  prove south.abs() <= 12_000 or south * south > 12_000 * 12_000
  east * east + south * south <= 120 * 100 * 120 * 100
}
