// The state of each cell, as textures that the shaders can read at any place.
import gpu
import graphics as g { Texture }
import shading { Vec2, rgba, vec2 }
import ../grid { cell_count, columns, rows }
import ../valley { Valley }
import ./light { read_map, read_smoothly }

pub type Fields { body: Texture, motion: Texture }

// The ice at one place, in meters. `presence` passes 0.5 at its edge.
pub data Body { slope: Vec2, depth: F32, presence: F32 }

data CellState { depth: F32, surface: F32, velocity: Vec2 }

pub fn Fields.new() -> Fields {
  Fields {
    body: g.create_writable_texture(columns, rows),
    motion: g.create_writable_texture(columns, rows),
  }
}

pub fn Fields.update(self, valley: Valley) {
  cells = gpu.Buffer.of(List.filled_by(cell_count, cell => CellState {
    depth: F32(valley.ice.depth(cell)) / 1000,
    surface: F32(valley.ice.surface[cell]) / 1000,
    velocity: valley.currents.in_cell(cell),
  }))

  @body.fill((x, y) => {
    depth = state_of(cells, x, y).depth
    east = state_of(cells, x + 1, y).surface - state_of(cells, x - 1, y).surface
    south = state_of(cells, x, y + 1).surface - state_of(cells, x, y - 1).surface
    slope = vec2(east, south) / (2 * grid.cell_meters)

    // This grows gradually with depth, so that the edge glides across a cell as it fills.
    rgba(slope.x, slope.y, depth, depth.sqrt() * 0.15 + depth * 0.06)
  })

  @motion.fill((x, y) => {
    state = state_of(cells, x, y)
    rgba(state.velocity.x, state.velocity.y, 0, 0)
  })
}

fn state_of(cells: gpu.Buffer<CellState>, x: Int, y: Int) -> CellState {
  cells.items()[y.clamp(0, rows - 1) * columns + x.clamp(0, columns - 1)]
}

pub fn Fields.body_at(self, place: Vec2) -> Body {
  body = read_smoothly(@body, place)
  Body { slope: body.rg(), depth: body.b, presence: body.a }
}

// In cells a month.
pub fn Fields.velocity_at(self, place: Vec2) -> Vec2 { read_map(@motion, place).rg() }
