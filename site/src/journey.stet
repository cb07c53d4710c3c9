// One boulder's story, for the visitor who touches it.
import shading { Vec2 }
import ./grid
import ./rubble { Boulder, Rock, Stage }
import ./spot { Spot }

// `route` runs from where the boulder fell to where it is now. `years_traveled` leaves out every
// rest, and `years_in_present_rest` is the whole of the present one. `tip_advance` is the meters
// that the tip has advanced since it fell, which are negative if that has melted back.
pub data Journey {
  number: Int,
  rock: Rock,
  stage: Stage,
  route: List<Vec2>,
  motion: Vec2,
  kilometers: F64,
  years_traveled: Int,
  years_in_present_rest: Int,
  tip_advance: Int,
}

pub fn Journey.of(number: Int, boulder: Boulder, month: Int, tip_advance: Int) -> Journey {
  claim result.tells_of(number, boulder)

  route = route_of(boulder)
  Journey {
    number,
    rock: boulder.rock,
    stage: boulder.stage,
    kilometers: kilometers_along(route),
    route,
    motion: boulder.motion.cells(),
    years_traveled: boulder.months_traveled(month) / 12,
    years_in_present_rest: boulder.months_in_present_rest(month) / 12,
    tip_advance,
  }
}

pub fn route_of(boulder: Boulder) -> List<Vec2> {
  var route = boulder.route.map(waypoint => Spot.of_waypoint(waypoint).place())
  route.push(boulder.at.place())
  route
}

pub fn kilometers_along(route: [Vec2]) -> F64 {
  var cells = 0.0
  for k in 1..route.size { cells += (route[k] - route[k - 1]).length() }
  cells * grid.cell_meters / 1000.0
}

// The journey has every waypoint of this boulder's route, in order, and ends where it is now.
pub spec fn Journey.tells_of(self, number: Int, boulder: Boulder) -> Bool {
  (@number, @rock, @stage) == (number, boulder.rock, boulder.stage)
    and @route.size == boulder.route.size + 1
    and identical(@route[boulder.route.size], boulder.at.place())
    and every k, waypoint in boulder.route {
      identical(@route[k], Spot.of_waypoint(waypoint).place())
    }
}
