// A slab of even depth on a bed that falls by these millimeters a cell to the east and the south.
fn slab(meters: Int, east: Int, south: Int) -> Ice {
  var ice =
    Ice(List.filled_by(cell_count, cell => -(cell % columns) * east - (cell / columns) * south))
  for cell in 0..cell_count { ice.add_snow(cell, meters * 1000) }
  ice
}

fn velocity_of(take ice: Ice) -> Vec2 {
  var currents = Currents()
  currents.run(edit ice)
  currents.at(grid.size / 2)
}

test "a slab flows straight down its slope, equally fast whichever way that is" {
  (east, south) = each((5000, 0), (-5000, 0), (0, 5000), (0, -5000), (3000, -4000))
  speed = velocity_of(slab(80, 5000, 0)).length()
  expected = vec2(F32(east), F32(south)) / 5000 * speed
  expect speed > 0.1
  expect (velocity_of(slab(80, east, south)) - expected).length() < speed * 0.01
}

test "deeper ice and steeper ice flow faster, and level ice stays still" {
  speed = velocity_of(slab(50, 4000, 0)).x
  expect velocity_of(slab(100, 4000, 0)).x > speed * 1.5
  expect velocity_of(slab(50, 8000, 0)).x > speed * 1.9
  expect velocity_of(slab(100, 0, 0)) == Vec2.zero()
}

test "a heap on level ground spreads out into a round one" {
  var ice = slab(0, 0, 0), currents = Currents()
  middle = vec2(96.5, 60.5)
  for cell in 0..cell_count {
    if (grid.center_of(cell) - middle).max_abs_component() < 6 { ice.add_snow(cell, 200_000) }
  }

  for _ in 0..60 { currents.run(edit ice) }
  depths = [vec2(10, 0), vec2(-10, 0), vec2(0, 10), vec2(0, -10), vec2(6, 8), vec2(-8, 6)].map(
    offset => ice.depth(grid.cell_at(middle + offset))
  )
  expect depths[0] > 10_000
  expect depths.all(depth => (depth - depths[0]).abs() < depths[0] / 20)
}
