// What the visitor has set. The exhibit reads these on each frame.

pub table Pace | label: Str | months_a_second: F64 {
  paused       | "Pause"    | 0.0
  slow         | "Slow"     | 6.0
  usual        | "Play"     | 20.0
  fast         | "Fast"     | 60.0
}

pub var pace = Pace.usual

pub fn set_pace(chosen: Pace) { @pace = chosen }

// ## Climate

pub var warmth = 0.0
pub var is_climate_wandering = true

// Once a visitor has moved the slider, it stays where they left it.
pub fn set_warmth(degrees: F64) { (@warmth, @is_climate_wandering) = (degrees, false) }

pub fn let_climate_wander(is_wandering: Bool) { @is_climate_wandering = is_wandering }

pub fn suggest_warmth(degrees: F64) {
  if @is_climate_wandering { @warmth = degrees }
}
