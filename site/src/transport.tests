import ./fixtures { slab }
import ./rubble { Rubble }
import ./spot { Spot }

// Fifty boulders, two months after they fell in the middle of the map.
fn boulders_on(take ice: Ice, snow_line: F32 = 0) -> List<Boulder> {
  var currents = Currents(), fallen = Rubble()
  currents.run(edit ice)
  for _ in 0..50 { fallen.let_fall(:slate, Spot.nearest(grid.size / 2), ice, 0) }
  for month in 1..=2 {
    fallen.pass_month(
      ice,
      month,
      (number, boulder) => push(number, boulder, ice, currents, snow_line),
    )
  }

  fallen.boulders
}

test "a carried boulder keeps pace with the ice, and only slips aside where thin ice is thawing" {
  (east, south) = each((5000, 0), (0, -5000), (-3000, 4000))
  (meters, snow_line, slips) = each((30, 3000, true), (30, -3000, false), (120, 3000, false))
  var ice = slab(meters, east, south), currents = Currents()
  motions = boulders_on(ice, snow_line: F32(snow_line)).map(boulder => boulder.motion.cells())
  currents.run(edit ice)
  velocity = currents.at(grid.size / 2)

  forward = vec2(F32(east), F32(south)) / 5000
  expect velocity.dot(forward) > 0.05
  expect motions.all(motion => (motion - velocity).dot(forward).abs() < 0.001)

  aside = motions.map(motion => (motion - velocity).dot(forward.perpendicular()))
  expect aside.any(cells => cells > 0.001) == slips and aside.any(cells => cells < -0.001) == slips
  expect aside.all(cells => cells.abs() < velocity.length() * 0.4)
}

test "a loose boulder rolls straight down a steep slope, and lies still on a gentle one" {
  (east, south) = each((5, 0), (0, -5), (-3, 4))
  downhill = vec2(F32(east), F32(south)) / 5
  for boulder in boulders_on(slab(0, east * 8000, south * 8000)) {
    expect boulder.stage == :rolling
    expect (boulder.motion.cells().normalize_or_zero() - downhill).length() < 0.01
  }

  for boulder in boulders_on(slab(0, east * 4000, south * 4000)) {
    expect boulder.stage == :resting and boulder.at.place() == grid.size / 2
  }
}

// Ice that's 60 meters deep runs to the south-east, and the ground is bare from row 61 on. That
// ground is `meters` above the ice beside it. The boulder starts a meter from it.
fn boulder_beside_bank(meters: Int) -> Boulder {
  var ice = Ice(List.filled_by(grid.cell_count, cell => {
    (column, row) = (cell % grid.columns, cell / grid.columns)
    -(column + min(row, 60)) * 5000 + if row > 60 { (60 + meters) * 1000 } else { 0 }
  }))

  for cell in 0..61 * grid.columns { ice.add_snow(cell, 60_000) }

  // The currents come from a copy, so that the ice's edge stays where it is.
  var flowed = copy ice, currents = Currents(), fallen = Rubble()
  currents.run(edit flowed)
  fallen.let_fall(:slate, Spot.nearest(vec2(96.5, 60.98)), ice, 0)
  for month in 1..=60 {
    if fallen.boulders[0].stage != :carried { break }
    fallen.pass_month(ice, month, (number, boulder) => push(number, boulder, ice, currents, -3000))
  }

  fallen.boulders[0]
}

test "ice that runs slantwise against a bank carries its boulder on along it" {
  boulder = boulder_beside_bank(10)
  expect boulder.stage == :carried and boulder.at.place().x > 99
}

test "a boulder goes over the ice's edge onto bare ground that's no higher" {
  boulder = boulder_beside_bank(each(-10, 0))
  expect boulder.stage != :carried and boulder.at.cell() / grid.columns == 61
}
