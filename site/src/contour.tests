import shading { vec2 }
import ./fixtures { bare_ground }

// Ice that's a meter deep in these rows, on rock that falls 10 meters with each cell to the east.
fn ramp(first_row: Int, last_row: Int) -> Ice {
  var ice = Ice(List.filled_by(grid.cell_count, cell => 3_000_000 - cell % columns * 10_000))
  for cell in first_row * columns..(last_row + 1) * columns { ice.add_snow(cell, 1000) }
  ice
}

test "the line crosses the ice where its surface is at that altitude, and stops at the rock" {
  ice = ramp(40, 49)
  line = across(ice, 2_498_500.0)
  expect line.size == 11 and altitude_at(ice, vec2(50.75, 45)) == 2_498_500.0
  for k, segment in line[1..10] {
    expect [segment.from, segment.to].sorted_by(end => end.y.to_int_clamped())
      == [vec2(50.75, 40.5 + F32(k)), vec2(50.75, 41.5 + F32(k))]
  }
}

test "the line reaches the map's edges, and doesn't wrap from one row to the next" {
  expect across(ramp(0, rows - 1), 2_498_500.0).size == rows - 1
}

expect across(ramp(40, 49), 3_500_000.0) == [] and across(ramp(40, 49), 0.0) == []

test "no piece is a mere point, even at a peak, and a saddle has two" {
  var ice = bare_ground()
  for cell in [0, columns + 1] { ice.add_snow(cell, 1000) }
  expect across(ice, 1000.0).all(segment => segment.from != segment.to)
  expect across(ice, 750.0).size == 2 + 3
}
