import ./fixtures { bare_ground, slab }

fn velocity_of(take ice: Ice) -> Vec2 {
  var currents = Currents()
  currents.run(edit ice)
  currents.at(grid.size / 2)
}

test "a slab flows straight down its slope, equally fast whichever way that is" {
  (east, south) = each((5000, 0), (-5000, 0), (0, 5000), (0, -5000), (3000, -4000))
  speed = velocity_of(slab(80, 5000, 0)).length()
  expected = vec2(F32(east), F32(south)) / 5000 * speed
  expect speed > 0.1
  expect (velocity_of(slab(80, east, south)) - expected).length() < speed * 0.01
}

test "deeper ice and steeper ice flow faster, and level ice stays still" {
  speed = velocity_of(slab(50, 4000, 0)).x
  expect velocity_of(slab(100, 4000, 0)).x > speed * 1.5
  expect velocity_of(slab(50, 8000, 0)).x > speed * 1.9
  expect velocity_of(slab(100, 0, 0)) == Vec2.zero()
}

test "a heap on level ground spreads out into a round one" {
  var ice = bare_ground(), currents = Currents()
  middle = vec2(96.5, 60.5)
  for cell in 0..cell_count {
    if (grid.center_of(cell) - middle).max_abs_component() < 6 { ice.add_snow(cell, 200_000) }
  }

  for _ in 0..60 { currents.run(edit ice) }
  depths = [vec2(10, 0), vec2(-10, 0), vec2(0, 10), vec2(0, -10), vec2(6, 8), vec2(-8, 6)].map(
    offset => ice.depth(grid.cell_at(middle + offset))
  )
  expect depths[0] > 10_000
  expect depths.all(depth => (depth - depths[0]).abs() < depths[0] / 20)
}

// All the ice west of a column.
fn ice_before(ice: Ice, column: Int) -> Int {
  List.filled_by(rows * column, k => ice.depth(k / column * columns + k % column)).sum()
}

test "the velocity carries just as much ice past a line as has gone from behind it" {
  meters = each(30, 80, 200)
  var ice = slab(meters, 5000, 0), currents = Currents()
  before = ice_before(ice, 96)
  currents.run(edit ice)

  crossed = F32(before - ice_before(ice, 96))
  speeds = List.filled_by(rows, row => currents.at(vec2(96, F32(row) + 0.5)).x)
  expect crossed > 0 and (speeds.sum() * F32(meters * 1000) - crossed).abs() < crossed * 0.001
}

test "ice at the map's edge reaches its neighbors, and doesn't wrap around to the far side" {
  (start, reached) = each(
    (columns - 1, [columns - 2, columns - 1, 2 * columns - 1]),
    (
      cell_count - columns,
      [cell_count - 2 * columns, cell_count - columns, cell_count - columns + 1],
    ),
  )

  var ice = bare_ground(), currents = Currents()
  ice.add_snow(start, 200_000)
  currents.run(edit ice)
  expect List.filled_by(cell_count, cell => cell).filter(cell => ice.depth(cell) > 0) == reached
}

test "the velocity at a place is blended from the centers of the cells around it" {
  currents = Currents {
    east: List.filled_by(cell_count, cell => F64(grid.center_of(cell).x)),
    south: List.filled_by(cell_count, cell => F64(grid.center_of(cell).y)),
  }

  place = each(vec2(0.5, 0.5), vec2(7.25, 30.875), vec2(191.5, 119.5))
  expect currents.at(place) == place
  expect currents.in_cell(grid.cell_at(place)) == grid.center_of(grid.cell_at(place))
}
