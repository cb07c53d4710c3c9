// The map is a grid of square cells, numbered in rows from the north-west corner. A place on it is
// a Vec2 that's measured in cells, with x running east and y running south.
import shading { Vec2, vec2 }

pub const columns = 192
pub const rows = 120
pub const cell_count = columns * rows
pub const cell_meters = 50

pub const size: Vec2 = vec2(columns, rows)

pub type Cell = Int where 0 <= it < cell_count

// Whether two cells share a side. The end of one row doesn't touch the start of the next.
pub spec fn are_neighbors(a: Cell, b: Cell) -> Bool {
  (a % columns - b % columns).abs() + (a / columns - b / columns).abs() == 1
}

pub fn is_on_map(place: Vec2) -> Bool { 0 <= place.x < columns and 0 <= place.y < rows }

// The cell that holds a place, or the nearest one if the place is off the map.
pub fn cell_at(place: Vec2) -> Cell {
  place.y.to_int_clamped(0, rows - 1) * columns + place.x.to_int_clamped(0, columns - 1)
}

pub fn center_of(cell: Int) -> Vec2 { vec2(F32(cell % columns) + 0.5, F32(cell / columns) + 0.5) }

// The cells of the square that reaches `radius` each way from a place.
pub fn cells_around(place: Vec2, radius: F32) -> List<Cell> {
  (first, last) = (cell_at(place - radius), cell_at(place + radius))
  var cells = List<Cell>()
  for row in first / columns..=last / columns {
    for column in first % columns..=last % columns { cells.push(row * columns + column) }
  }

  cells
}

// The four cells whose centers are nearest to a place. `corner` is the north-west one, and the
// place is `east` and `south` cells from its center.
pub type Square { corner: Int, east: F64, south: F64 }

pub fn square_around(place: Vec2) -> Square {
  (x, y) = (F64(place.x) - 0.5, F64(place.y) - 0.5)
  (column, row) = (x.to_int_clamped(0, columns - 2), y.to_int_clamped(0, rows - 2))
  Square { corner: row * columns + column, east: x - F64(column), south: y - F64(row) }
}

// The value at that place, blended from those in the four cells.
pub fn Square.blend(self, value_in: pure fn(Int) -> F64) -> F64 {
  (top, bottom) = (@corner, @corner + columns)
  above = value_in(top) * (1.0 - @east) + value_in(top + 1) * @east
  below = value_in(bottom) * (1.0 - @east) + value_in(bottom + 1) * @east
  above * (1.0 - @south) + below * @south
}

test "a cell holds its own center" (cell: Cell) { expect cell_at(center_of(cell)) == cell }

expect cell_at(vec2(-3, 1.9)) == columns
expect cells_around(vec2(0.5, 0.5), 1) == [0, 1, columns, columns + 1]
expect cell_at(vec2(999, 999)) == cell_count - 1
