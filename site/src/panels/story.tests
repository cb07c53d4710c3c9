import shading { Vec2 }
import ../rubble { Stage }

fn story(stage: Stage, years_traveled: Int, years_in_present_rest: Int) -> Text {
  told(Journey {
    number: 0,
    rock: :slate,
    stage,
    route: [],
    motion: Vec2.zero(),
    kilometers: 2.34,
    years_traveled,
    years_in_present_rest,
    tip_advance: 0,
  })
}

test story {
  :rolling, 0, 0   => "It has come 2.3 km in under a year, and is rolling over bare ground."
  :carried, 1, 0   => "It has come 2.3 km in 1 year, and is still riding the ice."
  :resting, 12, 30 => "It came 2.3 km in 12 years, and has lain here for 30 years."
}

test compared {
  -850 => "Since it fell, the tip has melted back 850 m."
  3550 => "Since it fell, the tip has advanced 3,550 m."
  0    => "The tip is where it was when this fell."
}
