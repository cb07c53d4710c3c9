// What the visitor has set on the dock.
import ../hand { Tool }
import ../rubble { Rock }

const opening_pace = Pace.usual
const opening_rock = Rock.quartz

// ## Pace

pub table Pace | label: Str | months_a_second: F64 {
  paused       | "Pause"    | 0.0
  slow         | "Slow"     | 6.0
  usual        | "Play"     | 20.0
  fast         | "Fast"     | 60.0
}

pub var pace = opening_pace

pub fn set_pace(chosen: Pace) { @pace = chosen }

// ## Climate

pub var warmth = 0.0
pub var is_climate_wandering = true

// Once a visitor has moved the slider, it stays where they left it.
pub fn set_warmth(degrees: F64) { (@warmth, @is_climate_wandering) = (degrees, false) }

pub fn let_climate_wander(is_wandering: Bool) { @is_climate_wandering = is_wandering }

pub fn suggest_warmth(degrees: F64) {
  if @is_climate_wandering { @warmth = degrees }
}

// ## The tool in hand

pub var tool = Tool.rubble
pub var rock = opening_rock

pub fn set_tool(chosen: Tool) { @tool = chosen }

pub fn set_rock(chosen: Rock) { (@rock, @tool) = (chosen, :rubble) }

// ## Signs

pub var are_signs_on = true

pub fn switch_signs(are_on: Bool) { @are_signs_on = are_on }

// ## For the next visitor

pub fn reset() {
  (@pace, @is_climate_wandering, @are_signs_on) = (opening_pace, true, true)
  set_rock(opening_rock)
}
