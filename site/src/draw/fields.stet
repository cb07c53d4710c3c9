// The state of each cell, as textures that the shaders can read at any place.
import gpu
import graphics as g { Texture }
import shading { Vec2, rgba, smoothstep, vec2 }
import ../grid { columns, rows }
import ../engine { Cells }
import ./light { read_map, read_smoothly }

pub type Fields { body: Texture, conditions: Texture, drifts: Texture }

// The ice at one place, in meters. `presence` passes 0.5 at its edge.
pub data Body { slope: Vec2, depth: F32, presence: F32 }

// A fresh drift at one place. `presence` passes 0.5 at its edge, and `freshness` fades from 1.0.
pub data Drift { presence: F32, freshness: F32 }

pub fn Fields.new() -> Fields {
  Fields {
    body: g.create_writable_texture(columns, rows),
    conditions: g.create_writable_texture(columns, rows),
    drifts: g.create_writable_texture(columns, rows),
  }
}

pub fn Fields.update(self, cells: Cells) {
  (depths, surfaces) = (gpu.Buffer.of(cells.depth), gpu.Buffer.of(cells.surface))
  @body.fill((x, y) => {
    depth = value_at(depths, x, y)
    east = value_at(surfaces, x + 1, y) - value_at(surfaces, x - 1, y)
    south = value_at(surfaces, x, y + 1) - value_at(surfaces, x, y - 1)
    slope = vec2(east, south) / (2 * grid.cell_meters)

    // Presence grows gradually with depth, so that the edge glides across a cell as it fills.
    rgba(slope.x, slope.y, depth, depth.sqrt() * 0.3 + depth * 0.04)
  })

  (eastward, southward) = (gpu.Buffer.of(cells.east), gpu.Buffer.of(cells.south))
  (years, storms) = (gpu.Buffer.of(cells.years_bare), gpu.Buffer.of(cells.storm))
  @conditions.fill(
    (x, y) => rgba(
      value_at(eastward, x, y),
      value_at(southward, x, y),
      value_at(years, x, y).sqrt(),
      value_at(storms, x, y),
    )
  )

  // A drift goes as it melts, and there's none to see on deep ice.
  freshness = gpu.Buffer.of(cells.freshness)
  @drifts.fill((x, y) => {
    (fresh, depth) = (value_at(freshness, x, y), value_at(depths, x, y))
    presence = if fresh > 0 { smoothstep(0, 1, depth) } else { 0 }
    rgba(presence, presence * smoothstep(0, 0.6, fresh) * smoothstep(45, 20, depth), 0, 0)
  })
}

fn value_at(values: gpu.Buffer<F32>, x: Int, y: Int) -> F32 {
  values.items()[y.clamp(0, rows - 1) * columns + x.clamp(0, columns - 1)]
}

pub fn Fields.body_at(self, place: Vec2) -> Body {
  body = read_smoothly(@body, place)
  Body { slope: body.rg(), depth: body.b, presence: body.a }
}

pub fn Fields.drift_at(self, place: Vec2) -> Drift {
  drift = read_smoothly(@drifts, place)
  Drift { presence: drift.r, freshness: drift.g / max(drift.r, 0.001) }
}

// In cells a month.
pub fn Fields.velocity_at(self, place: Vec2) -> Vec2 { read_map(@conditions, place).rg() }

// The square root is what's blended, so that old ground doesn't spill over the bare cells by it.
pub fn Fields.years_bare_at(self, place: Vec2) -> F32 {
  read_smoothly(@conditions, place).b.powi(2)
}

// How hard a painted storm is snowing, from 0.0 to 1.0.
pub fn Fields.storm_at(self, place: Vec2) -> F32 { read_map(@conditions, place).a }
