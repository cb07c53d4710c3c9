// Boulders' positions, in whole centimeters from the map's north-west corner. A Spot can't be off
// the map, so no boulder can be lost over the edge.
import shading { Vec2, vec2 }
import ./grid { Cell, columns, rows }

pub const cell_side = grid.cell_meters * 100

type Easting = Int where 0 <= it < columns * cell_side
type Southing = Int where 0 <= it < rows * cell_side

pub data Spot { x: Easting, y: Southing }

// One month's move. It's under a cell each way, so a boulder can't jump a stretch of bare ground.
type Stride = Int where -cell_side < it < cell_side
pub data Shift { x: Stride = 0, y: Stride = 0 }

pub fn Spot.cell(self) -> Cell {
  // The ice "beneath" a boulder is that of the square that it's really in.
  claim 0 <= @x - result % columns * cell_side < cell_side
  claim 0 <= @y - result / columns * cell_side < cell_side

  @y / cell_side * columns + @x / cell_side
}

pub fn Spot.center_of(cell: Cell) -> Spot {
  Spot {
    x: cell % columns * cell_side + cell_side / 2,
    y: cell / columns * cell_side + cell_side / 2,
  }
}

pub fn Spot.moved(self, shift: Shift) -> Spot {
  // It goes the whole way, unless the map's edge stops it.
  claim is_as_near_as_fits(result.x, @x + shift.x, columns * cell_side)
  claim is_as_near_as_fits(result.y, @y + shift.y, rows * cell_side)

  Spot {
    x: (@x + shift.x).clamp(0, columns * cell_side - 1),
    y: (@y + shift.y).clamp(0, rows * cell_side - 1),
  }
}

spec fn is_as_near_as_fits(reached: Int, goal: Int, extent: Int) -> Bool {
  reached == if goal < 0 { 0 } else if goal >= extent { extent - 1 } else { goal }
}

// Whether another spot is no farther away than this, in a straight line.
pub fn Spot.is_within(self, centimeters: Int, other: Spot) -> Bool {
  (east, south) = (@x - other.x, @y - other.y)
  east * east + south * south <= centimeters * centimeters
}

// The centimeters east or west to another spot, plus those north or south.
pub spec fn Spot.distance_to(self, other: Spot) -> Int {
  (@x - other.x).abs() + (@y - other.y).abs()
}

// ## To and from places, which are measured in cells

pub fn Spot.nearest(place: Vec2) -> Spot {
  Spot {
    x: (place.x * cell_side).to_int_clamped(0, columns * cell_side - 1),
    y: (place.y * cell_side).to_int_clamped(0, rows * cell_side - 1),
  }
}

pub fn Spot.place(self) -> Vec2 { vec2(F32(@x), F32(@y)) / cell_side }

pub fn Shift.nearest(cells: Vec2) -> Shift { Shift { x: stride(cells.x), y: stride(cells.y) } }

pub fn Shift.cells(self) -> Vec2 { vec2(F32(@x), F32(@y)) / cell_side }

fn stride(cells: F32) -> Stride {
  (cells * cell_side).to_int_clamped(1 - cell_side, cell_side - 1)
}

// Boulders move once a month, and are drawn partway along that move so that they seem to glide.
// `unspent` is the part of the next month that has passed on the screen.
pub fn drawn_place(place: Vec2, motion: Vec2, unspent: F32) -> Vec2 {
  place - motion * (1 - unspent)
}

// ## Waypoints

// A Spot to the meter, in one small number. Routes have millions of these between them.
pub type Waypoint = Int where 0 <= it < map_meters * rows * grid.cell_meters

const map_meters = columns * grid.cell_meters

pub fn Spot.waypoint(self) -> Waypoint { @y / 100 * map_meters + @x / 100 }

pub fn Spot.of_waypoint(waypoint: Waypoint) -> Spot {
  Spot { x: waypoint % map_meters * 100, y: waypoint / map_meters * 100 }
}

pub proof fn waypoints_are_within_a_meter(spot: Spot) {
  claim 0 <= spot.x - Spot.of_waypoint(spot.waypoint()).x < 100
  claim 0 <= spot.y - Spot.of_waypoint(spot.waypoint()).y < 100
}

test "spots and places agree about cells" (cell: Cell) {
  spot = Spot.nearest(grid.center_of(cell))
  expect spot.cell() == cell and spot.place() == grid.center_of(cell)
}

expect grid.is_on_map(Spot.nearest(grid.size).place())
expect Spot { x: 10, y: 10 }.moved(Shift { x: -99, y: 5 }) == Spot { x: 0, y: 15 }
expect Spot { x: 0, y: 40 }.is_within(50, Spot { x: 30, y: 0 })
expect not Spot { x: 0, y: 40 }.is_within(50, Spot { x: 31, y: 0 })
