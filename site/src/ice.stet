// The ice, and the rules that it keeps. Heights and amounts are whole millimeters over one cell, so
// nothing is lost to rounding. Other modules decide how much snow falls and how readily ice flows,
// but they can only change it through these methods.
import ./grid { Cell, cell_count }

// `bed` is the altitude of the rock in each cell, and `surface` is that of the ice on top of it.
pub type Ice {
  pub readonly bed: List<Int>,
  pub readonly surface: List<Int>,
  pub readonly fallen: Int = 0,
  pub readonly melted: Int = 0,
} where bed.size == cell_count and surface.size == cell_count
  // The ice always equals what fell minus what melted.
  claim @surface.sum() - @bed.sum() == @fallen - @melted
  claim @fallen >= 0 and @melted >= 0
  // No cell ever gives up more ice than it has.
  claim every cell in 0..cell_count { @surface[cell] >= @bed[cell] }
  claim every pub method { @continues(old self) }
  // Apart from flow, a cell only gains what has fallen, and only loses what has melted.
  claim every pub method except [flow] {
    every cell in 0..cell_count {
      old @melted - @melted <= @surface[cell] - (old @surface)[cell] <= @fallen - old @fallen
    }
  }

// The first of those claims, by name.
pub spec fn equals_what_fell_minus_what_melted(ice: Ice) -> Bool {
  ice.surface.sum() - ice.bed.sum() == ice.fallen - ice.melted
}

// What holds between the ice at any two times: the rock hasn't moved, the accounts haven't started
// again, and no altitude has gained more ice above it than the snow that has fallen since.
pub spec fn Ice.continues(self, earlier: Ice) -> Bool {
  @bed == earlier.bed
    and @fallen >= earlier.fallen
    and @melted >= earlier.melted
    and every altitude: Int {
      mass_above(@surface, altitude) - mass_above(earlier.surface, altitude)
        <= @fallen - earlier.fallen
    }
}

pub fn Ice.new(bed: [Int]) -> Ice {
  require bed.size == cell_count
  claim result.surface == bed and result.bed == bed and result.fallen == 0

  Ice { bed, surface: bed }
}

pub fn Ice.depth(self, cell: Cell) -> Int { @surface[cell] - @bed[cell] }

// Measures the ice that's on the map, without looking at the accounts.
pub fn Ice.volume(self) -> Int {
  claim result == @fallen - @melted

  @surface.sum() - @bed.sum()
}

// ## Snow and melt

pub fn Ice.add_snow(edit self, cell: Cell, amount: Size) {
  claim @surface[cell] == old @surface[cell] + amount
  claim @fallen == old @fallen + amount and @melted == old @melted and @bed == old @bed
  claim every other in 0..cell_count { other == cell or @surface[other] == (old @surface)[other] }

  @surface[cell] += amount
  @fallen += amount
}

// Melts `amount`, or all that the cell has if that's less.
pub fn Ice.melt(edit self, cell: Cell, amount: Size) {
  claim @surface[cell] == max(old @surface[cell] - amount, @bed[cell])
  claim @fallen == old @fallen and @bed == old @bed
  claim every other in 0..cell_count { other == cell or @surface[other] == (old @surface)[other] }

  lost = min(amount, @depth(cell))
  @surface[cell] -= lost
  @melted += lost
}

// ## Flow

// An Ease is the share of the drop between two surfaces that crosses at one time, out of
// `whole_drop`. Half of the drop would leave them level.
pub const whole_drop = 4096
pub type Ease = Int where 0 <= it <= whole_drop / 2

// The side that two cells share. `passed` counts the ice that has crossed it.
pub type Gate {
  pub readonly from: Cell,
  pub readonly to: Cell,
  ease: Ease,
  pub readonly passed: Int = 0,
}
  // Ice passes only between neighboring cells.
  claim grid.are_neighbors(@from, @to)

pub fn Gate.new(from: Cell, to: Cell, ease: Ease) -> Gate {
  proved require grid.are_neighbors(from, to)

  Gate { from, to, ease }
}

// The ice that the gates say has entered a cell, less what they say has left it.
pub spec fn net_inflow(gates: [Gate], cell: Int) -> Int {
  gates.sum(gate => if gate.to == cell {
    gate.passed
  } else if gate.from == cell {
    -gate.passed
  } else {
    0
  })
}

// How much of the landscape stands above an altitude.
spec fn mass_above(surface: [Int], altitude: Int) -> Int {
  surface.sum(height => max(height - altitude, 0))
}

// Lets ice through each gate in turn.
pub fn Ice.flow(edit self, edit gates: [Gate]) {
  claim @fallen == old @fallen and @melted == old @melted and @bed == old @bed

  // Whatever the gates are, no ice is lifted: there's no altitude that ends up with more above it.
  claim every altitude: Int {
    mass_above(@surface, altitude) <= mass_above(old @surface, altitude)
  }

  // Each gate stays where it is, and no ice goes back through it.
  claim every k, before in old gates {
    gates[k] == Gate { ..before, passed: gates[k].passed } and gates[k].passed >= before.passed
  }

  // Each cell gains or loses just what its gates count.
  claim every cell in 0..cell_count {
    @surface[cell] - (old @surface)[cell] == net_inflow(gates, cell) - net_inflow(old gates, cell)
  }

  for edit gate in gates { @pass(edit gate) }
}

// This is the only place where ice moves.
fn Ice.pass(edit self, edit gate: Gate) {
  // Ice moves only toward a lower surface, and never piles up above the one that it left.
  claim gate.passed >= old gate.passed
  claim if gate.passed > old gate.passed {
    old @surface[gate.from] > old @surface[gate.to] and @surface[gate.from] >= @surface[gate.to]
  }

  // What the gate counts is what really left one cell and reached the other.
  claim gate == Gate { ..old gate, passed: gate.passed }
  claim old @surface[gate.from] - @surface[gate.from] == gate.passed - old gate.passed
  claim @surface[gate.to] - old @surface[gate.to] == gate.passed - old gate.passed
  claim every other in 0..cell_count {
    other == gate.from or other == gate.to or @surface[other] == (old @surface)[other]
  }

  claim @fallen == old @fallen and @melted == old @melted and @bed == old @bed

  drop = @surface[gate.from] - @surface[gate.to]
  if drop <= 0 { return }
  amount = min(drop * gate.ease / whole_drop, @depth(gate.from))
  @surface[gate.from] -= amount
  @surface[gate.to] += amount
  gate.passed += amount
}
