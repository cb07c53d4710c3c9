// What a glaciologist would measure along the middle of the main valley: where the tip is going,
// and where the ice just behind it is going.
import shading { Vec2, saturate }
import ./flow { Currents }
import ./grid { cell_meters }
import ./ice { Ice }

// The tip's speed is its mean over this many months.
const memory_months = 24

// The ice's speed is measured this many stakes behind the tip.
const stakes_back = 10

// Both are in meters a year, and are positive down the valley. `is_at_edge` is true if the glacier
// reaches the edge of the map.
pub data Speeds { ice: Int, tip: Int, is_at_edge: Bool = false }

pub type Trend = growing | paused | shrinking

pub fn Speeds.trend(self) -> Trend {
  if @tip > 8 { :growing } else if @tip < -8 { :shrinking } else { :paused }
}

// `stakes` are a cell apart, from the head of the valley down. `lengths` has the glacier's length
// in each of the last few months.
pub type Survey { pub readonly stakes: List<Vec2>, lengths: List<F32> = [] }

pub fn Survey.new(stakes: [Vec2]) -> Survey {
  require stakes.all(grid.is_on_map)

  Survey { stakes }
}

// How many stakes are on the ice before the first that isn't.
pub fn Survey.stakes_on(self, ice: Ice) -> Int {
  claim 0 <= result <= @stakes.size
  claim every k in 0..result { ice.depth(grid.cell_at(@stakes[k])) > 0 }
  claim result == @stakes.size or ice.depth(grid.cell_at(@stakes[result])) == 0

  @stakes.find_where(stake => ice.depth(grid.cell_at(stake)) == 0) else @stakes.size
}

// Ice that's under 30 meters deep counts for part of its cell, so that the length changes smoothly.
pub fn Survey.record(edit self, ice: Ice) {
  cells =
    @stakes[..@stakes_on(ice)].sum(stake => saturate(F32(ice.depth(grid.cell_at(stake))) / 30_000))
  @lengths.push(cells * cell_meters)
  if @lengths.size > memory_months + 1 { _ = @lengths.remove(0) }
}

pub fn Survey.speeds(self, ice: Ice, currents: Currents) -> Speeds {
  stake = max(@stakes_on(ice) - stakes_back, 0)
  down_valley = (@stakes[stake + 1] - @stakes[stake]).normalize_or_zero()
  forward = currents.at(@stakes[stake]).dot(down_valley) * cell_meters
  growth = ((@lengths.last() else 0) - (@lengths.first() else 0)) / memory_months
  Speeds {
    ice: (forward * 12).round().to_int_clamped(),
    tip: (growth * 12).round().to_int_clamped(),
    is_at_edge: @stakes_on(ice) == @stakes.size,
  }
}
