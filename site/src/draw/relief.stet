// The mountains in finer detail than the grid has. They never change, so this is worked out once.
import gpu
import graphics as g { Texture }
import math { tau }
import shading { Rgba, Vec2, Vec3, abs, floor, mix, noise, rgba, smoothstep, vec2 }
import ../grid
import ../terrain { Land }
import ./light { mottle, read_map, read_smoothly, spline, sunward }

// A texture's floats have three digits, so altitudes are stored as meters above this one.
pub const base_altitude: F32 = 1700

pub type Relief { shape: Texture, cover: Texture }

// The rock at one place. `shadow` is how many meters a mountain's shadow reaches above it, and is
// negative in the sun. `hollow` is positive in a gully and negative on a crest. `from_stream` is in
// cells, and `patch` is noise for whatever grows or lies in patches.
pub data Bedrock {
  slope: Vec2,
  altitude: F32,
  shadow: F32,
  hollow: F32,
  from_stream: F32,
  patch: F32,
  above_floor: F32,
}

// `detail` is the number of pixels across each cell.
pub fn Relief.new(lands: [Land], detail: Int) -> Relief {
  (width, height, step) = (grid.columns * detail, grid.rows * detail, 1 / F32(detail))
  cells = gpu.Buffer.of(lands)

  coarse = g.create_writable_texture(grid.columns, grid.rows)
  coarse.fill((x, y) => {
    land = cells.items()[y * grid.columns + x]
    rgba(land.above_floor, land.from_middle, land.altitude - base_altitude, 0)
  })

  heights = g.create_writable_texture(width, height, format: :r32_float)
  heights.fill((x, y) => {
    place = center_of(x, y) * step
    rgba(eroded_altitude(cells, coarse, place), 0, 0, 0)
  })

  shape = g.create_writable_texture(width, height)
  shape.fill((x, y) => shape_at(heights, x, y, step))
  cover = g.create_writable_texture(width, height)
  cover.fill((x, y) => cover_at(shape, coarse, center_of(x, y) * step))
  Relief { shape, cover }
}

pub fn Relief.at(self, place: Vec2) -> Bedrock {
  (shape, cover) = (read_map(@shape, place), read_map(@cover, place))
  Bedrock {
    slope: shape.rg(),
    altitude: shape.b + base_altitude,
    shadow: shape.a,
    hollow: cover.r,
    from_stream: cover.g,
    patch: cover.b,
    above_floor: cover.a,
  }
}

// How much of the sun reaches something that's this many meters above the rock.
pub fn Bedrock.sun(self, height: F32) -> F32 { smoothstep(22, -8, @shadow - height) }

fn center_of(x: Int, y: Int) -> Vec2 { vec2(F32(x), F32(y)) + 0.5 }

// The altitude of a smooth surface through the grid's cells.
fn smooth_altitude(cells: gpu.Buffer<Land>, place: Vec2) -> F32 {
  first = (place - 1.5).map(floor) + 0.5
  var sum: F32 = 0
  for k in 0..16 {
    center = first + vec2(F32(k % 4), F32(k / 4))
    weight = spline(center.x - place.x) * spline(center.y - place.y)
    sum += (cells.items()[grid.cell_at(center)].altitude - base_altitude) * weight
  }

  sum
}

// The rise across one cell, measured over several so that it turns gently on a crest.
fn broad_slope(coarse: Texture, place: Vec2) -> Vec2 {
  (east, south) = (vec2(2, 0), vec2(0, 2))
  vec2(
    read_smoothly(coarse, place + east).b - read_smoothly(coarse, place - east).b,
    read_smoothly(coarse, place + south).b - read_smoothly(coarse, place - south).b,
  ) / 4
}

// Cuts gullies that run down the slope. Each round's are smaller, and run down the sides of the
// last round's, so they branch as water would have made them.
fn eroded_altitude(cells: gpu.Buffer<Land>, coarse: Texture, place: Vec2) -> F32 {
  // The slope runs straight on past the last cells, or the map would have a flat rim.
  inside = place.max(vec2(2, 2)).min(grid.size - 2)
  var altitude = smooth_altitude(cells, inside), slope = broad_slope(coarse, inside)
  altitude += slope.dot(place - inside)

  // The ice has ground the valley floors smooth.
  var depth = mix(1.5, 62, smoothstep(40, 380, read_smoothly(coarse, place).r)), spacing: F32 = 9
  for _ in 0..5 {
    // The waves flatten out on a crest, where the slope suddenly turns around.
    steepness = smoothstep(-4, 26, slope.length())
    wave = gullies(place / spacing, slope.perpendicular() / (slope.length() + 9))
    altitude += wave.z * depth * mix(0.4, 1, steepness)
    slope += wave.xy() * (depth / spacing)
    spacing *= 0.5
    depth *= 0.41
  }

  altitude
}

// Ribs and gullies that are 1.0 apart in the direction `across`, as a slope and then a height. Each
// corner of a lattice has its own wave, and they're blended, so the direction can change freely.
fn gullies(at: Vec2, across: Vec2) -> Vec3 {
  var sum = Vec3.zero()
  for k in 0..4 {
    corner = at.map(floor) + vec2(F32(k % 2), F32(k / 2))
    offset = at - corner
    phase = (offset + (noise(corner) - 0.5) * 0.6).dot(across) * tau
    weight = smoothstep(1, 0, abs(offset.x)) * smoothstep(1, 0, abs(offset.y))
    sum += Vec3.of(across * (-phase.sin() * 4.5), 1.27 - abs((phase / 2).sin()) * 2) * weight
  }

  sum
}

fn shape_at(heights: Texture, x: Int, y: Int, step: F32) -> Rgba {
  here = heights.load(x, y).r
  rise = vec2(
    heights.load(x + 1, y).r - heights.load(x - 1, y).r,
    heights.load(x, y + 1).r - heights.load(x, y - 1).r,
  )

  // The strides toward the sun lengthen, since a far ridge's shadow is blurred anyway.
  var shadow: F32 = -99, cells: F32 = 0.3
  for _ in 0..26 {
    there = center_of(x, y) + sunward * (cells / step)
    ridge = heights.load(there.x.to_int_clamped(0, 9999), there.y.to_int_clamped(0, 9999)).r
    shadow = max(shadow, ridge - here - cells * grid.cell_meters * light.sun_slope)
    cells = cells * 1.11 + 0.2
  }

  slope = rise / (2 * step * grid.cell_meters)
  rgba(slope.x, slope.y, here, shadow)
}

fn cover_at(shape: Texture, coarse: Texture, place: Vec2) -> Rgba {
  (east, south) = (vec2(0.5, 0), vec2(0, 0.5))
  hollow = read_map(shape, place + east).r
    - read_map(shape, place - east).r
    + read_map(shape, place + south).g
    - read_map(shape, place - south).g

  // Three strands wander about each valley's middle, and spread into braids on the plain.
  wander = mix(1.4, 9, smoothstep(260, 20, read_map(shape, place).b))
  var from_stream: F32 = 99
  for strand in 0..3 {
    at = place * 0.14 + F32(strand) * 31
    bent = place + (vec2(mottle(at), mottle(at + 9)) - 0.5) * wander
    from_stream = min(from_stream, read_smoothly(coarse, bent).g + F32(strand) * 0.025)
  }

  rgba(hollow, from_stream, mottle(place * 0.17), read_map(coarse, place).r)
}
