import shading { Vec2, vec2 }
import ./fixtures { at, pass_until, stroke }
import ./hand { Hand, Phase, Tool, Touch }
import ./valley { Valley }
import ./weather

const peak = at(4375, 3325)

fn apply_all(edit world: Valley, touches: [Touch]) {
  var hand = Hand()
  for touch in touches { hand.touch(edit world, touch, 0) }
}

fn changed(before: Valley, after: Valley) -> List<Int> {
  List
    .filled_by(cell_count, cell => cell)
    .filter(cell => after.ice.depth(cell) != before.ice.depth(cell))
}

fn depth_at(world: Valley, place: Vec2) -> Int { world.ice.depth(grid.cell_at(place)) }

test "a tap on a bare peak gives 21 cells 5 meters, with the usual storm, and another adds nothing" {
  set_time_limit(2m)
  before = Valley.with_history()
  var world = copy before, storm = copy before.weather
  apply_all(edit world, stroke(:snow, [peak]))
  cells = changed(before, world)
  expect cells.size == 21
  expect cells.all(cell => (before.ice.depth(cell), world.ice.depth(cell)) == (0, 5000))
  expect cells.all(cell => world.years_bare(cell) == 0)
  expect world.ice.fallen == before.ice.fallen + 21 * 5000

  storm.paint(peak, 9)
  expect world.weather == storm and world.month == before.month

  once = copy world.ice
  apply_all(edit world, stroke(:snow, [peak]))
  expect world.ice == once
}

test "a drag leaves the same band five cells wide, in one quick move or many small ones" {
  set_time_limit(2m)
  before = Valley.with_history()
  var band = List<Int>()
  for (row, beyond) in [(64, 1), (65, 2), (66, 2), (67, 2), (68, 1)] {
    for column in 82 - beyond..=92 + beyond { band.push(row * columns + column) }
  }

  expect band.size == 71
  for moves in [1, 7, 50, 500] {
    var world = copy before
    line = List.filled_by(moves + 1, k => at(4125 + F32(500 * k) / F32(moves), 3325))
    apply_all(edit world, stroke(:snow, line))
    expect changed(before, world) == band and band.all(cell => world.ice.depth(cell) == 5000)
  }
}

test "thin ice is topped up, and a cell with 5 meters or more is left alone" {
  var ice = Ice(List.filled(cell_count, 2_000_000))
  for cell, millimeters in [2000, 4999, 5000, 80_000] { ice.add_snow(cell, millimeters) }
  settle(edit ice, cells_under(Spot.nearest(at(100, 25))))
  expect List.filled_by(5, cell => ice.depth(cell)) == [5000, 5000, 5000, 80_000, 0]
}

test "a tap on deep ice starts its storm and changes no cell" {
  set_time_limit(2m)
  before = Valley.with_history()
  var world = copy before
  apply_all(edit world, stroke(:snow, [at(5825, 3625)]))
  expect world.ice == before.ice and world.weather.storms[grid.cell_at(at(5825, 3625))] == 1.0
}

test "a drift stops at the map's edge" {
  set_time_limit(2m)
  before = Valley.with_history()
  var world = copy before
  apply_all(edit world, stroke(:snow, [at(25, 3525)]))
  expect changed(before, world).size == 13
  expect changed(before, world).all(cell => cell % columns <= 2)
}

expect cells_under(Spot.nearest(grid.size))
  == [118 * 192 + 190, 118 * 192 + 191, cell_count - 2, cell_count - 1]

// The first cell's center is 25 meters from the west edge.
expect cells_under(Spot { x: 14_500, y: 2500 }).has(0)
expect not cells_under(Spot { x: 14_501, y: 2500 }).has(0)

test "no drift settles for a canceled touch, another tool, or a tap that chooses a boulder" {
  set_time_limit(2m)
  before = Valley.with_history()
  boulder = at(8450, 3300)
  touches: [(Vec2, Tool, Phase); _] = [
    (peak, :snow, :cancel),
    (peak, :rubble, :lift),
    (peak, :pan, :lift),
    (boulder, :snow, :lift),
  ]
  for (place, tool, last) in touches {
    var world = copy before
    apply_all(edit world, stroke(tool, [place], last: last))
    expect world.ice == before.ice and world.weather == before.weather
  }
}

test "a drift on a warm meadow lasts a month, and is gone in a year" {
  set_time_limit(2m)
  var world = Valley.with_history()
  meadow = at(9375, 1925)
  apply_all(edit world, stroke(:snow, [meadow]))
  world.pass_month(4.0)
  expect depth_at(world, meadow) > 0
  for _ in 1..12 { world.pass_month(4.0) }
  expect depth_at(world, meadow) == 0
}

test "on Auto a drift on a peak deepens for a year, and is gone in 25" {
  set_time_limit(2m)
  var world = Valley.with_history()
  apply_all(edit world, stroke(:snow, [peak]))
  pass_until(edit world, 103)
  expect depth_at(world, peak) > 5000
  pass_until(edit world, 127)
  expect depth_at(world, peak) == 0
}

test "a drift over a ridge takes its boulders aboard where they lie, and ends its sign at once" {
  set_time_limit(2m)
  before = Valley.with_history()
  var world = copy before
  step = world.chronicle.ridges[0].place(world.survey)
  world.paint_stroke([step + vec2(0, 4)])
  expect world.chronicle.ridges == before.chronicle.ridges

  world.paint_stroke([step])
  expect world.chronicle.ridges.map(ridge => ridge.left_in / 12) == [98]
  var taken = 0
  for number, boulder in world.rubble.boulders {
    expect boulder.at == before.rubble.boulders[number].at
    expect (boulder.stage == :carried) == (world.ice.depth(boulder.at.cell()) > 0)
    if boulder.stage != before.rubble.boulders[number].stage { taken += 1 }
  }

  expect taken >= 10

  // The drift melts and sets them down again, but the sign doesn't come back.
  for _ in 0..24 { world.pass_month(weather.warmest) }
  expect depth_at(world, step) == 0
  expect world.chronicle.ridges.map(ridge => ridge.left_in / 12) == [98]
  expect not world.rubble.boulders.any(
    boulder => boulder.stage == :carried and boulder.at.place().x > 175
  )
}

// The meters from a place to the nearest point of a line through the others.
fn meters_from(place: Vec2, line: [Vec2]) -> F32 {
  var least = (place - line[0]).length()
  for k in 1..line.size {
    (offset, span) = (place - line[k - 1], line[k] - line[k - 1])
    along = if span == Vec2.zero() { 0 } else { offset.dot(span) / span.length_squared() }
    least = min(least, (offset - span * along.clamp(0, 1)).length())
  }

  least * 50
}

// Each move is in meters, and an i8 keeps some of them shorter than a stroke's spacing.
test "any stroke's drift is within 15 meters of the rule, and has a storm over it" (
  start: Cell,
  moves: List<(i8, i8)>,
  is_quick: Bool,
) {
  set_time_limit(4m)
  var world = Valley(), line: List<Vec2> = [grid.center_of(start)]
  for (east, south) in moves {
    next = line[line.size - 1] + at(F32(east), F32(south)) * (if is_quick { 9 } else { 1 })
    line.push(next.max(Vec2.zero()).min(grid.size))
  }

  apply_all(edit world, stroke(:snow, line))
  for cell in 0..cell_count {
    meters = meters_from(grid.center_of(cell), line)
    if world.ice.depth(cell) == 0 {
      expect meters > 105
    } else {
      expect meters <= 135 and world.ice.depth(cell) == 5000 and world.weather.storms[cell] == 1.0
    }
  }
}
