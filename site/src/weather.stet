// Where snow falls and where ice melts. Above the snow line more falls than melts, and below it the
// reverse. The climate moves that line, and visitors can paint storms anywhere.
import shading { Vec2, smoothstep }
import ./grid { cell_count }
import ./ice { Ice }
import ./terrain { Land }

// Temperatures are in degrees Celsius above the valley's usual one.
pub const coldest = -2.0
pub const warmest = 4.0

// These are millimeters of ice a month.
const usual_snow = 260.0
const storm_snow = 1100.0

// The wind scours the snow from ice that's this many millimeters deep, so none grows without end.
const scoured_depth = 320_000

// A storm blows over in twenty years, unless it's painted again.
const storm_months = 240.0

// `shelter` and `storms` have a number from 0.0 to 1.0 for each cell.
pub type Weather { shelter: List<F64>, pub readonly storms: List<F64> }

// The usual snow slides off the peaks, so it only gathers in the hollows between them.
pub fn Weather.new(lands: [Land]) -> Weather {
  Weather {
    shelter: lands.map(land => F64(smoothstep(260, 90, land.above_floor))),
    storms: List.filled(cell_count, 0.0),
  }
}

// The altitude in meters at which a sheltered hollow's snow and melt are equal.
pub fn snow_line(warmth: F64) -> F64 { 2400.0 + warmth * 85.0 }

// Starts a storm within `radius` of a place.
pub fn Weather.paint(edit self, place: Vec2, radius: F32) {
  for cell in grid.cells_around(place, radius) {
    nearness = smoothstep(radius, radius * 0.3, (grid.center_of(cell) - place).length())
    @storms[cell] = max(@storms[cell], nearness)
  }
}

// Gives every cell a month's snow, and then a month's melt.
pub fn Weather.pass_month(edit self, edit ice: Ice, warmth: F64) {
  claim ice.continues(old ice)

  frost_line = snow_line(warmth) + 700.0
  for cell in 0..cell_count {
    storm = @storms[cell]
    if storm > 0.0 { @storms[cell] = max(storm - 1.0 / storm_months, 0.0) }
    snow = @shelter[cell] * usual_snow + storm * storm_snow
    if snow > 0.0 and ice.depth(cell) < scoured_depth { ice.add_snow(cell, millimeters(snow)) }
    if ice.depth(cell) == 0 { continue }

    // This is 0.0 at the frost line and 1.0 at the snow line.
    thaw = max(frost_line - F64(ice.surface[cell]) / 1000.0, 0.0) / 700.0
    ice.melt(cell, millimeters(usual_snow * (0.1 + 0.9 * thaw * thaw * thaw)))
  }
}

fn millimeters(amount: F64) -> Size { amount.to_int_clamped(0, 1_000_000) }
