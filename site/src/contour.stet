// The line along which the ice's surface is at one altitude. Between the cells' centers, the
// surface is blended from the nearest four.
import shading { Vec2 }
import ./grid { columns, rows }
import ./ice { Ice }

pub data Segment { from: Vec2, to: Vec2 }

// The steps from a cell to the four whose centers make a square, in order around it.
const corner_steps = [0, 1, columns + 1, columns]

// The altitude of the surface at a place, in millimeters.
pub fn altitude_at(ice: Ice, place: Vec2) -> F64 {
  grid.square_around(place).blend(cell => F64(ice.surface[cell]))
}

// The line's pieces, in no order, in each square that has any ice. `altitude` is in millimeters.
pub fn across(ice: Ice, altitude: F64) -> List<Segment> {
  var line = List<Segment>()
  for row in 0..rows - 1 {
    for cell in row * columns..(row + 1) * columns - 1 {
      above = corner_steps.count(step => F64(ice.surface[cell + step]) >= altitude)
      if above is 0 | 4 or corner_steps.all(step => ice.depth(cell + step) == 0) { continue }

      // The line crosses two of the square's sides, or all four at a saddle.
      ends = [0, 1, 2, 3].filter_map(
        side => crossing(
          ice,
          cell + corner_steps[side],
          cell + corner_steps[(side + 1) % 4],
          altitude,
        )
      )
      for k in 0..ends.size by 2 {
        if ends[k] != ends[k + 1] { line.push(Segment { from: ends[k], to: ends[k + 1] }) }
      }
    }
  }

  line
}

fn crossing(ice: Ice, from: Int, to: Int, altitude: F64) -> Vec2? {
  (start, end) = (F64(ice.surface[from]) - altitude, F64(ice.surface[to]) - altitude)
  if (start >= 0.0) == (end >= 0.0) { return none }
  grid.center_of(from).mix(grid.center_of(to), F32(start / (start - end)))
}
