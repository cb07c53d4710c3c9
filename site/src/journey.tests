import shading { vec2 }
import ./cliffs { Crag }
import ./fixtures { bare_ground }
import ./rubble { Rubble }
import ./spot
import ./valley { Valley }

test "a journey matches what someone saw by watching the boulder every month" {
  set_time_limit(2m)
  var world = Valley.with_history()
  number = world.rubble.boulders.size
  world.shed_boulder(Crag { place: vec2(55, 70), rock: :basalt })

  var seen: List<Vec2> = [world.rubble.boulders[number].at.place()], cells: F32 = 0
  while world.rubble.boulders[number].stage != :resting {
    world.pass_month(1.0)
    place = world.rubble.boulders[number].at.place()
    cells += (place - seen[seen.size - 1]).length()
    seen.push(place)
  }

  journey = Journey.of(number, world.rubble.boulders[number], world.month + 36, 0)
  expect cells > 80 and (journey.kilometers - F64(cells) / 20.0).abs() < 0.05
  expect (journey.years_traveled, journey.years_in_present_rest) == ((seen.size - 1) / 12, 3)
  expect journey.route.all(point => seen.any(place => (place - point).length() < 0.03))
  expect seen.all(place => journey.route.any(point => (place - point).length() < 1.6))
}

// What befalls a boulder in a year. A push is in quarters of a meter, and a drift takes no time.
type Fate = rides(i8, i8) | rolls(i8, i8) | lies | is_snowed_on

// For each year, whether it was part of a rest. `seen` has where the boulder was as each began, and
// whether it was lying still.
fn years_in_rests(seen: [(Spot, Bool)]) -> List<Bool> {
  List.filled_by(seen.size, year => rest_began(seen[..year + 1]) is not none)
}

// The year in which the rest that's still going on began.
fn rest_began(seen: [(Spot, Bool)]) -> Int? {
  (now, is_still) = try seen.last()
  if rest_began(seen[..seen.size - 1]) is some(year) {
    (east, south) = (F64(now.x - seen[year].0.x), F64(now.y - seen[year].0.y))
    if (east * east + south * south).sqrt() / 100.0 <= 50.0 { return year }
  }

  if is_still { seen.size - 1 } else { none }
}

test "whatever befalls a boulder, its story's years are those that a watcher would count" (
  fates: List<Fate>,
) {
  set_time_limit(4m)
  bare = bare_ground()
  var icy = copy bare, fallen = Rubble()
  for cell in 0..grid.cell_count { icy.add_snow(cell, 1) }
  fallen.let_fall(:slate, Spot.nearest(grid.size / 2), bare, 0)

  var seen: List<(Spot, Bool)> = [(fallen.boulders[0].at, false)]
  for fate in fates {
    if fate == :is_snowed_on {
      fallen.take_aboard(icy)
    } else {
      fallen.pass_month(if fate is :rides(_, _) { icy } else { bare }, seen.size * 12, (_, _) => {
        match fate {
          :rides(x, y) | :rolls(x, y) => spot.Shift { x: Int(x) * 25, y: Int(y) * 25 }
          else => spot.Shift {}
        }
      })

      seen.push((fallen.boulders[0].at, fallen.boulders[0].stage == :resting))
    }

    age = seen.size - 1
    journey = Journey.of(0, fallen.boulders[0], age * 12, 0)
    expect journey.years_traveled == age - years_in_rests(seen[..age]).count(is_rest => is_rest)
    expect journey.years_in_present_rest == age - (rest_began(seen) else age)
  }
}
