// How fast ice flows: the deeper it is and the steeper its surface, the faster. This is a simple
// form of what glaciologists call the shallow ice approximation.
import shading { Vec2, vec2 }
import ./grid { Cell, cell_count, columns, rows }
import ./ice { Gate, Ice, net_inflow, whole_drop }

// A month's flow is split into rounds, since only half of a drop can cross at a time.
const rounds = 6

// Ice this many millimeters deep flows as fast as the rounds allow.
const free_depth = 115_000.0

// Thin ice slides on its bed as though it were this much deeper.
const sliding_depth = 25_000.0

// The ice's velocity in each cell over the last month, in cells a month. It's worked out from the
// ice that really crossed each gate, so whatever rides on it goes where the ice went. Only
// proofs keep that month's `gates`.
pub type Currents {
  east: List<F64>,
  south: List<F64>,
  gates: ProofOnly<List<Gate>> = proof_only([]),
} where east.size == cell_count and south.size == cell_count

pub fn Currents.new() -> Currents {
  Currents { east: List.filled(cell_count, 0.0), south: List.filled(cell_count, 0.0) }
}

// Moves the ice on by a month, and records how it moved.
pub fn Currents.run(edit self, edit ice: Ice) {
  claim ice.continues(old ice) and ice.fallen == old ice.fallen and ice.melted == old ice.melted

  // Each of the month's gates led from ice to a lower neighbor, and together they account for the
  // whole change in every cell.
  claim moves_only_toward_lower_surface(old ice, self)
  claim every cell in 0..cell_count {
    ice.surface[cell] == (old ice.surface)[cell] + net_inflow(@gates, cell)
  }

  // The velocities come from those gates alone.
  claim @are_measured_from(@gates, old ice)

  var gates = open_gates(ice)
  depths = gates.map(gate => ice.depth(gate.from))
  for _ in 0..rounds { ice.flow(edit gates) }

  @east.fill(0.0)
  @south.fill(0.0)
  for k, gate in gates {
    invariant @are_measured_from(gates[..k], old ice)

    @record(gate, depths[k])
  }

  @gates = proof_only(gates)
}

fn open_gates(ice: Ice) -> List<Gate> {
  claim every gate in result { gate.passed == 0 and leads_down(gate, ice) }

  var gates = List<Gate>()
  for row in 0..rows {
    for cell in row * columns..(row + 1) * columns - 1 {
      open_gate(edit gates, ice, cell, cell + 1)
    }
  }

  for cell in 0..cell_count - columns { open_gate(edit gates, ice, cell, cell + columns) }
  gates
}

// Opens a gate from the higher of two neighbors, if that one has any ice.
fn open_gate(edit gates: List<Gate>, ice: Ice, a: Cell, b: Cell) {
  proved require grid.are_neighbors(a, b)

  from = if ice.surface[a] > ice.surface[b] { a } else { b }
  depth = F64(ice.depth(from))
  if depth == 0.0 or ice.surface[a] == ice.surface[b] { return }

  // Each gate steepens the drop at the next, so a row of them passes ease / (1 - ease) of a drop.
  share = min(depth * (depth + sliding_depth) / (free_depth * (free_depth + sliding_depth)), 1.0)
  ease = (share / (1.0 + share) * whole_drop).to_int_clamped(1, whole_drop / 2)
  gates.push(Gate(from, a + b - from, ease))
}

// A cell's velocity is the mean of those at its two sides.
fn Currents.record(edit self, gate: Gate, depth: Int) {
  speed = min(F64(gate.passed) / F64(depth), 0.9)
  half = if gate.to > gate.from { speed / 2.0 } else { -speed / 2.0 }
  edit axis = if (gate.to - gate.from).abs() == 1 { @east } else { @south }
  axis[gate.from] += half
  axis[gate.to] += half
}

pub fn Currents.in_cell(self, cell: Cell) -> Vec2 { vec2(F32(@east[cell]), F32(@south[cell])) }

// The velocity at a place, blended from the four nearest cells.
pub fn Currents.at(self, place: Vec2) -> Vec2 {
  require grid.is_on_map(place)

  square = grid.square_around(place)
  vec2(F32(square.blend(cell => @east[cell])), F32(square.blend(cell => @south[cell])))
}

// ## What the claims mean

// Each gate of the month's flow led from a cell that had ice to one whose surface was lower.
pub spec fn moves_only_toward_lower_surface(before: Ice, currents: Currents) -> Bool {
  every gate in currents.gates { leads_down(gate, before) }
}

spec fn leads_down(gate: Gate, ice: Ice) -> Bool {
  ice.surface[gate.from] > ice.surface[gate.to] and ice.surface[gate.from] > ice.bed[gate.from]
}

spec fn Currents.are_measured_from(self, gates: [Gate], ice: Ice) -> Bool {
  every cell in 0..cell_count {
    identical(@east[cell], speed_through(gates, ice, cell, 1))
      and identical(@south[cell], speed_through(gates, ice, cell, columns))
  }
}

// The mean speed at two opposite sides of a cell, toward the cell that's `step` farther on. A
// side's speed is the share of the ice behind it that crossed, up to nine tenths.
spec fn speed_through(gates: [Gate], ice: Ice, cell: Int, step: Int) -> F64 {
  gate = gates.last() else return 0.0
  others = speed_through(gates[..gates.size - 1], ice, cell, step)
  if (gate.from != cell and gate.to != cell) or (gate.to - gate.from).abs() != step {
    return others
  }

  speed = min(F64(gate.passed) / F64(ice.surface[gate.from] - ice.bed[gate.from]), 0.9)
  others + if gate.to > gate.from { speed / 2.0 } else { -speed / 2.0 }
}
