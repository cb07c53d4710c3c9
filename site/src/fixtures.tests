// What the tests of the valley share. The page's tests have their own helpers, in visits/.
import shading { Vec2, vec2 }
import ./climate
import ./grid { cell_count, columns }
import ./hand { Phase, Tool, Touch }
import ./ice { Ice }
import ./valley { Valley }

// A place that's given in meters.
pub fn at(east: F32, south: F32) -> Vec2 { vec2(east, south) / 50 }

// ## Ground

// Ice of even depth, on a bed that falls by these millimeters a cell to the east and the south.
pub fn slab(meters: Int, east: Int, south: Int) -> Ice {
  var ice =
    Ice(List.filled_by(cell_count, cell => -(cell % columns) * east - (cell / columns) * south))
  for cell in 0..cell_count { ice.add_snow(cell, meters * 1000) }
  ice
}

// It's level, at an altitude of 0.
pub fn bare_ground() -> Ice { Ice(List.filled(cell_count, 0)) }

// ## Touches

pub fn touch(phase: Phase, place: Vec2, tool: Tool, reach: F32 = 0.5) -> Touch {
  Touch { phase, place, reach, tool, rock: :quartz }
}

// A finger lands on the first place, is dragged through any others, and ends with `last`.
pub fn stroke(tool: Tool, places: [Vec2], last: Phase = :lift, reach: F32 = 1) -> List<Touch> {
  var touches: List<Touch> = [touch(:press, places[0], tool, reach: reach)]
  for place in places[1..] { touches.push(touch(:drag, place, tool, reach: reach)) }
  touches.push(touch(last, places[places.size - 1], tool, reach: reach))
  touches
}

// ## Time

// The climate is on Auto unless it's given.
pub fn pass_until(edit world: Valley, year: Int, warmth: F64? = none) {
  while world.month < year * 12 { world.pass_month(warmth else climate.warmth_in(world.month)) }
}
