import ./fixtures { bare_ground }
import ./grid

// Level ground with a thin strip of ice over the first three cells.
fn strip() -> Ice {
  var ice = bare_ground()
  for cell in 0..3 { ice.add_snow(cell, 1) }
  ice
}

// Ice carries a boulder 10 meters east each month, and it doesn't roll.
fn Rubble.convey(edit self, ice: Ice, months: Int) {
  for month in 0..months {
    @pass_month(ice, month, (_, boulder) => Shift {
      x: if boulder.stage == :carried { 1000 } else { 0 },
    })
  }
}

test "a boulder rides to the edge of the ice, rests there, and rides on when the ice returns" {
  var ice = strip(), rubble = Rubble()
  rubble.let_fall(:slate, Spot { x: 500, y: 0 }, ice, 0)
  rubble.convey(ice, 10)
  expect rubble.boulders[0].stage == :carried

  rubble.convey(ice, 30)
  expect rubble.boulders[0].stage == :resting and rubble.boulders[0].at.x == 15_500

  ice.add_snow(3, 1)
  rubble.convey(ice, 30)
  expect rubble.boulders[0].stage == :resting and rubble.boulders[0].at.x == 20_500
  expect rubble.boulders[0].route.map(waypoint => Spot.of_waypoint(waypoint).x) == [500, 12_500]
}

test "a boulder is set down where it is when the ice melts from under it" {
  var ice = strip(), rubble = Rubble()
  rubble.let_fall(:slate, Spot { x: 500, y: 0 }, ice, 0)
  rubble.convey(ice, 1)
  ice.melt(0, 1)
  rubble.pass_month(ice, 1, (_, _) => Shift {})
  expect rubble.boulders[0].stage == :resting and rubble.boulders[0].at.x == 1500
}

test "when the supply runs out, new boulders are refused and the old ones stay" {
  var ice = strip(), rubble = Rubble()
  for _ in 0..supply { rubble.let_fall(:gneiss, Spot { x: 0, y: 0 }, ice, 0) }
  rubble.let_fall(:jasper, Spot { x: 0, y: 0 }, ice, 1)
  expect rubble.boulders.count(boulder => boulder.rock == :gneiss) == supply == rubble.boulders.size
}

test "a boulder that's pushed against the map's edge stops there, and comes to rest" {
  var rubble = Rubble()
  rubble.let_fall(:slate, Spot { x: 90_000, y: 300 }, strip(), 0)
  rubble.pass_month(strip(), 1, (_, _) => Shift { y: -1000 })
  expect rubble.boulders[0].motion == Shift { y: -300 }

  for month in 2..10 {
    rubble.pass_month(strip(), month, (_, _) => Shift { y: -1000 })
  }

  expect rubble.boulders[0].stage == :resting and rubble.boulders[0].rest?.began_in == 2
}

test "a rest outlasts a nudge of just 50 meters, and no more" {
  var ice = strip(), rubble = Rubble()
  rubble.let_fall(:slate, Spot { x: 500, y: 6000 }, ice, 0)
  rubble.pass_month(ice, 1, (_, _) => Shift {})
  ice.add_snow(grid.columns, 1)
  rubble.take_aboard(ice)
  rubble.pass_month(ice, 2, (_, _) => Shift { x: 3000, y: -4000 })
  expect rubble.boulders[0].months_in_present_rest(2) == 1
    and rubble.boulders[0].months_traveled(2) == 1

  rubble.pass_month(ice, 3, (_, _) => Shift { x: 1 })
  expect rubble.boulders[0].months_in_present_rest(9) == 0
    and rubble.boulders[0].months_traveled(9) == 7
}
