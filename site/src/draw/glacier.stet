// The look of the ice. Its markings ride on the same currents as the boulders do, so the flow can
// be seen even where there's no rock.
import graphics { Grid }
import math { tau }
import shading { Rgb, Vec2, noise, saturate, smoothstep, srgb, vec2 }
import ../grid
import ./fields { Body, Fields }
import ./ground
import ./relief { Relief }

const pale_ice = srgb(0xdff3fa)
const blue_ice = srgb(0x74c6e8)
const edge_ice = srgb(0x4fa9d6)

// There are this many Grains across each cell.
const detail = 3

// Above this altitude the markings are always under new snow, so this is where they begin.
const source_altitude: F32 = 2960

const months_per_band: F32 = 20

// Where the ice at a place began, and how many months ago. Lines of equal age are bent into arcs,
// since the middle of a glacier outruns its sides, and lines of equal origin follow the flow.
data Grain { origin: Vec2, age: F32 }
Grain is vector

// Each move works out the new grains from the old, so the two grids take turns.
pub type Markings { grains: Grid<Grain>, spare: Grid<Grain> }

// Markings that look as though the present currents had always run.
pub fn Markings.new(fields: Fields, relief: Relief) -> Markings {
  blank =
    Grid.filled(grid.columns * detail, grid.rows * detail, Grain { origin: Vec2.zero(), age: 0 })
  var markings = Markings { grains: blank, spare: blank }
  for _ in 0..140 { markings.ride_currents(fields, relief, 5) }
  markings
}

pub fn Markings.ride_currents(edit self, fields: Fields, relief: Relief, months: F32) {
  @spare.update((x, y, edit grain) => {
    place = (vec2(F32(x), F32(y)) + 0.5) / detail
    velocity = fields.velocity_at(place)
    if velocity == Vec2.zero() or relief.at(place).altitude > source_altitude {
      grain = Grain { origin: place, age: 0 }
    } else {
      grain = grain_at(@grains, place - velocity * months)
      grain.age += months
    }
  })

  swap(edit @grains, edit @spare)
}

fn grain_at(grains: Grid<Grain>, place: Vec2) -> Grain {
  grains.sample(place / grid.size, (a, b, t) => a + (b - a) * t)
}

// The ice's own color, before it's lit. It's white above the snow line, and blue below it.
pub fn Markings.color_at(self, place: Vec2, body: Body, above_snow_line: F32) -> Rgb {
  grain = grain_at(@grains, place)
  streaks = noise(grain.origin * 1.7) * 0.55 + noise(grain.origin * 6.1) * 0.45

  // The bands fade where they've been squeezed too close together to draw.
  east = grain_at(@grains, place + vec2(0.5, 0)).age - grain.age
  south = grain_at(@grains, place + vec2(0, 0.5)).age - grain.age
  clarity = smoothstep(0.6, 0.15, vec2(east, south).length() / months_per_band)
  band = (grain.age / months_per_band * tau + streaks * 1.5).sin() * clarity

  ice = pale_ice.mix(blue_ice, saturate(streaks * 0.7 + band * 0.24 + 0.05))
  snow = smoothstep(-60, 120, above_snow_line - streaks * 80 - band * 14)
  ice.mix(edge_ice, smoothstep(2.2, 0.4, body.presence) * 0.6).mix(ground.snow, snow * 0.7)
}
