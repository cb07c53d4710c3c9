// The shape of the mountains. Each valley is a U-shaped trough along a curve, and the ridges and
// peaks are what's left where the troughs' walls meet. Altitudes are in meters.
import shading { Vec2, abs, exp, noise, saturate, smoothstep, vec2 }
import ./grid

// A point on a valley's middle. `width` runs from there to the foot of either wall.
data Bend { x: F32, y: F32, floor: F32, width: F32 }
Bend is vector

fn bend(x: F32, y: F32, floor: F32, width: F32) -> Bend { Bend { x, y, floor, width } }

// The main valley winds from west to east, through a narrows and out onto a plain.
const trunk: List<Bend> = rounded([
  bend(16, 54, 3080, 9),
  bend(38, 66, 2800, 5),
  bend(62, 60, 2520, 7),
  bend(84, 44, 2340, 8),
  bend(104, 56, 2170, 8),
  bend(116, 70, 2040, 8),
  bend(134, 62, 1880, 8),
  bend(150, 57, 1790, 21),
  bend(172, 57, 1730, 33),
  bend(215, 60, 1640, 40),
])

const valleys: List<List<Bend>> = [
  trunk,
  rounded([
    bend(30, 21, 3120, 9), bend(47, 30, 2880, 4), bend(50, 50, 2650, 3), bend(68, 55, 2480, 4),
  ]),
  rounded([
    bend(28, 98, 3120, 9), bend(52, 94, 2850, 4), bend(62, 74, 2620, 3), bend(74, 52, 2430, 4),
  ]),
  rounded([bend(70, 14, 2900, 8), bend(76, 31, 2590, 3), bend(94, 48, 2270, 3)]),
  rounded([
    bend(82, 104, 2920, 9), bend(87, 83, 2560, 4), bend(103, 76, 2280, 3), bend(122, 68, 1990, 3),
  ]),
]

// Ravines are V-shaped, and hold no ice until a visitor makes it snow there. They lead whatever
// falls on the outer mountains down to the glacier.
const ravines: List<List<Bend>> = [
  rounded([bend(0, 2, 3560, 0), bend(12, 12, 3330, 0), bend(26, 19, 3120, 0)]),
  rounded([bend(-2, 26, 3480, 0), bend(9, 35, 3300, 0), bend(14, 49, 3090, 0)]),
  rounded([bend(-2, 80, 3450, 0), bend(16, 78, 3160, 0), bend(34, 66, 2860, 0)]),
  rounded([bend(0, 118, 3560, 0), bend(12, 106, 3330, 0), bend(24, 100, 3120, 0)]),
  rounded([bend(50, -3, 3250, 0), bend(51, 14, 3080, 0), bend(47, 30, 2890, 0)]),
  rounded([bend(54, 123, 3230, 0), bend(57, 106, 3030, 0), bend(53, 91, 2830, 0)]),
  rounded([bend(108, -3, 2900, 0), bend(99, 16, 2650, 0), bend(97, 44, 2290, 0)]),
  rounded([bend(128, -3, 2620, 0), bend(125, 22, 2330, 0), bend(138, 48, 1860, 0)]),
  rounded([bend(152, -3, 2250, 0), bend(152, 16, 2020, 0), bend(160, 36, 1780, 0)]),
  rounded([bend(106, 123, 2760, 0), bend(108, 100, 2450, 0), bend(120, 74, 2030, 0)]),
  rounded([bend(130, 123, 2400, 0), bend(132, 100, 2140, 0), bend(144, 74, 1840, 0)]),
  rounded([bend(160, 123, 2130, 0), bend(157, 102, 1950, 0), bend(166, 84, 1760, 0)]),
]

// Cuts a path's corners twice, which leaves a smooth curve with the same ends.
fn rounded(path: [Bend]) -> List<Bend> { cut_corners(cut_corners(path)) }

fn cut_corners(path: [Bend]) -> List<Bend> {
  var cut: List<Bend> = [path[0]]
  for k in 1..path.size {
    span = path[k] - path[k - 1]
    if k > 1 { cut.push(path[k - 1] + span * 0.25) }
    if k < path.size - 1 { cut.push(path[k - 1] + span * 0.75) }
  }

  cut.push(path[path.size - 1])
  cut
}

// `above_floor` is how far the rock is above the middle of its valley, and `from_middle` is how
// many cells away the nearest valley's middle is.
pub data Land { altitude: F32, above_floor: F32 = 0, from_middle: F32 = 0 }

// The land at the center of each cell.
pub fn lands() -> List<Land> {
  List.filled_by(grid.cell_count, cell => land_at(grid.center_of(cell)))
}

fn land_at(place: Vec2) -> Land {
  // Spurs push each wall in and out.
  spurs = (0.3 - abs(noise(place * 0.075) - 0.5) * 2) * 0.4 + (noise(place * 0.17) - 0.5) * 0.3

  var lowest = Land { altitude: F32.max_value() }, nearest = F32.max_value()
  for valley in valleys {
    (section, from_middle) = section_near(valley, place)
    above_floor = rise(from_middle, section.width, spurs)
    altitude = section.floor + above_floor
    if altitude < lowest.altitude { lowest = Land { altitude, above_floor } }
    nearest = min(nearest, from_middle)
  }

  winding = vec2(noise(place * 0.1 + 40), noise(place * 0.1 + 70)) * 9 - 4.5
  for ravine in ravines {
    (section, distance) = section_near(ravine, place + winding)
    lowest.altitude = min(lowest.altitude, section.floor + distance * 44 * (1 + spurs))
  }

  Land { ..lowest, from_middle: nearest }
}

// A valley's floor and width beside a place, and the distance to its middle. Nearer stretches
// count for much more, but all are blended, or there'd be a step on the inside of each bend.
fn section_near(valley: [Bend], place: Vec2) -> (Bend, F32) {
  var sum = bend(0, 0, 0, 0), weights: F32 = 0, nearest = F32.max_value()
  for k in 1..valley.size {
    near = nearest_between(valley[k - 1], valley[k], place)
    squared = (place - vec2(near.x, near.y)).length_squared()
    weight = (30 / (squared + 30)).powi(4)
    sum += near * weight
    weights += weight
    nearest = min(nearest, squared)
  }

  (sum / weights, nearest.sqrt())
}

fn nearest_between(start: Bend, end: Bend, place: Vec2) -> Bend {
  span = vec2(end.x - start.x, end.y - start.y)
  along = saturate((place - vec2(start.x, start.y)).dot(span) / span.length_squared())
  start + (end - start) * along
}

// How far the ground is above a valley's floor, at a distance from its middle.
fn rise(distance: F32, width: F32, spurs: F32) -> F32 {
  dish = 30 * min(distance / width, 1.3).powi(2)
  beyond = max(distance - width, 0)
  climb = beyond * beyond / (beyond + 1.5) * (1 + spurs * smoothstep(0, 7, beyond))
  dish + 130 * (1 - exp(-climb / 6)) + 1400 * (1 - exp(-climb / 42))
}

// The steps along the middle of the main valley, a cell apart, from its head to the map's edge.
pub fn middle() -> List<Vec2> {
  var last = vec2(trunk[0].x, trunk[0].y), places: List<Vec2> = [last]
  for point in trunk {
    goal = vec2(point.x, point.y)
    while (goal - last).length() >= 1 {
      last += (goal - last).normalize_or_zero()
      places.push(last)
    }
  }

  places.filter(grid.is_on_map)
}
