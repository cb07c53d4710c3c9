// What a glaciologist would measure along the middle of the main valley: where the glacier's front
// is going, and where the ice just behind it is going.
import shading { Vec2, saturate }
import ./flow { Currents }
import ./grid { cell_meters }
import ./ice { Ice }

// The front's speed is its mean over this many months.
const memory_months = 24

// The glacier's own front is where its ice first gets thinner than this many millimeters. That's
// well over a drift's depth, since a storm goes on snowing there, and well under the valley head's.
const front_depth = 15_000

// Ice that's thinner than this counts for part of its cell, so that the length changes smoothly.
const full_depth = 40_000

// The ice's speed is measured this many steps behind the front.
const steps_back = 8

// Both are in meters a year, and are positive down the valley. `is_at_edge` is true if the front
// reaches the edge of the map.
pub data Speeds { ice: Int, front: Int, is_at_edge: Bool = false }

pub type Trend = growing | paused | shrinking

pub fn Speeds.trend(self) -> Trend {
  if @front > 8 { :growing } else if @front < -8 { :shrinking } else { :paused }
}

// `middle` has the place of each of its steps, which are a cell apart, from the head of the valley
// down. `front` is how many were behind the front in the latest month, and `lengths` has the
// glacier's length in each of the last few.
pub type Survey { pub readonly middle: List<Vec2>, front: Size = 0, lengths: List<F32> = [] }

pub fn Survey.new(middle: [Vec2]) -> Survey {
  require middle.all(grid.is_on_map)

  Survey { middle }
}

// How many steps are on the ice before the first that isn't.
pub fn Survey.find_tip(self, ice: Ice) -> Int {
  claim 0 <= result <= @middle.size
  claim every k in 0..result { ice.depth(grid.cell_at(@middle[k])) > 0 }
  claim result == @middle.size or ice.depth(grid.cell_at(@middle[result])) == 0

  @middle.find_where(step => ice.depth(grid.cell_at(step)) == 0) else @middle.size
}

// Call this once a month's ice has moved.
pub fn Survey.record(edit self, ice: Ice) {
  // The front is just where the ice is first under 15 meters deep, whatever lies beyond.
  claim every k in 0..@front { ice.depth(grid.cell_at(@middle[k])) >= 15 * 1000 }
  claim @front == @middle.size or ice.depth(grid.cell_at(@middle[@front])) < 15 * 1000

  @front = @middle.find_where(step => ice.depth(grid.cell_at(step)) < front_depth) else @middle.size
  cells = @middle[..@front].sum(step => {
    saturate(F32(ice.depth(grid.cell_at(step)) - front_depth) / (full_depth - front_depth))
  })

  @lengths.push(cells * cell_meters)
  if @lengths.size > memory_months + 1 { _ = @lengths.remove(0) }
}

pub fn Survey.speeds(self, currents: Currents) -> Speeds {
  step = max(@front - steps_back, 0)
  down_valley = (@middle[step + 1] - @middle[step]).normalize_or_zero()
  forward = currents.at(@middle[step]).dot(down_valley) * cell_meters
  growth = ((@lengths.last() else 0) - (@lengths.first() else 0)) / memory_months
  Speeds {
    ice: (forward * 12).round().to_int_clamped(),
    front: (growth * 12).round().to_int_clamped(),
    is_at_edge: @front == @middle.size,
  }
}
