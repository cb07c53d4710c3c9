import shading { vec2 }
import ./fixtures { bare_ground, pass_until }
import ./valley { Valley }

// A straight valley of 160 steps along the map's first row, whose ice is put there by hand.
type Trough { chronicle: Chronicle, survey: Survey, ice: Ice, fallen: Rubble }

fn Trough.new() -> Trough {
  survey = Survey(List.filled_by(160, grid.center_of))
  Trough { chronicle: Chronicle(), survey, ice: bare_ground(), fallen: Rubble() }
}

// Puts boulders this many centimeters south of the last step of a tip that's at `meters`.
fn Trough.strew(edit self, meters: Int, count: Int, south: Int = 0, is_riding: Bool = false) {
  at = Spot { x: meters * 100 - 2500, y: 2500 + south }
  var beneath = bare_ground()
  if is_riding { beneath.add_snow(at.cell(), 1) }
  for _ in 0..count { @fallen.let_fall(:slate, at, beneath, 0) }
}

// `patch` is the end of one more step that has ice.
fn Trough.hold(edit self, meters: Int, months: Int, patch: Int? = none) {
  for cell in 0..160 {
    has_ice = cell < meters / 50 or patch == cell * 50 + 50
    if has_ice { @ice.add_snow(cell, 1) } else { @ice.melt(cell, @ice.depth(cell)) }
  }

  for _ in 0..months { @chronicle.record(@survey, @ice, @fallen) }
}

// Each ridge's year, and the meters at which the tip stood.
fn dated(chronicle: Chronicle) -> List<(Int, Int)> {
  chronicle.ridges.map(ridge => (ridge.left_in / 12, ridge.tip * 50))
}

// The tip is at 7,600 m for this many months, apart from the first, and then melts back.
fn is_dated(months: Int, first: Int, grounded: Int, centimeters_away: Int) -> Bool {
  var trough = Trough()
  trough.strew(7600, grounded, south: centimeters_away)
  trough.strew(7600, 50, is_riding: true)
  trough.hold(first, 1)
  trough.hold(7600, months - 1)
  expect trough.chronicle.ridges == []
  trough.hold(7550, 1)
  trough.chronicle.ridges == [Ridge { tip: 152, left_in: months + 1 }]
}

test is_dated {
  180, 7450, 10, 30_000 => true
  179, 7450, 10, 0      => false
  180, 7400, 10, 0      => false
  180, 7650, 10, 0      => false
  181, 7650, 10, 0      => true
  180, 7450, 9, 0       => false
  180, 7450, 10, 30_001 => false
}

fn paused_at(meters: Int) -> Trough {
  var trough = Trough()
  trough.strew(meters, 10)
  trough.hold(meters, 180)
  trough
}

test "melting back another step a year later is no second ridge" {
  var trough = paused_at(7600)
  trough.hold(7550, 12)
  trough.hold(7500, 12)
  expect dated(trough.chronicle) == [(15, 7600)]
  expect trough.chronicle.ridges[0].place(trough.survey) == vec2(151.5, 0.5)
}

test "the map's edge never counts, though the step before it does" {
  (meters, count) = each((8000, 0), (7950, 1))
  var trough = paused_at(meters)
  trough.hold(7000, 1)
  expect trough.chronicle.ridges.size == count
}

test "a glacier that breaks higher up leaves no ridge under the ice that's cut off" {
  var trough = paused_at(7600)
  trough.hold(7000, 1, patch: 7600)
  expect trough.chronicle.ridges == []
  trough.hold(7000, 1)
  expect trough.chronicle.ridges == []
}

test "a patch of snow on a ridge ends it for good, and a new pause earns another" {
  var trough = paused_at(7600)
  trough.hold(7000, 1, patch: 7550)
  trough.hold(7000, 1, patch: 7650)
  expect dated(trough.chronicle) == [(15, 7600)]
  trough.hold(7000, 1, patch: 7600)
  trough.hold(7000, 9)
  expect trough.chronicle.ridges == []
  trough.hold(7600, 180)
  trough.hold(7000, 1)
  expect dated(trough.chronicle) == [(31, 7600)]
}

test "a tip that wavers as its pause ends dates the ridge by when it last left" {
  var trough = paused_at(7600)
  trough.hold(7550, 6)
  trough.hold(7600, 6)
  expect trough.chronicle.ridges == []
  trough.hold(7550, 1)
  expect dated(trough.chronicle) == [(16, 7600)]
}

// ## In the real valley

// The years of the ridges that there are in a year. The climate is on Auto unless it's given.
fn ridges_in(edit valley: Valley, year: Int, warmth: F64? = none) -> List<Int> {
  pass_until(edit valley, year, warmth: warmth)
  dated(valley.chronicle).map(ridge => ridge.0)
}

test "on Auto, ridges are dated as the tip leaves them, and go when the ice comes back" {
  set_time_limit(4m)
  var valley = Valley.with_history()
  expect valley.chronicle.tip_at_month_end() * 50 == 8250
    and dated(valley.chronicle) == [(55, 9000), (98, 8450)]
  expect ridges_in(edit valley, 150) == [55, 98] and valley.speeds().trend() == :paused
  expect ridges_in(edit valley, 210) == [55, 98, 153, 200]
  expect ridges_in(edit valley, 260) == [55, 98, 153]
  expect ridges_in(edit valley, 270) == [55, 98]
  expect ridges_in(edit valley, 290) == [55]
  expect ridges_in(edit valley, 360) == [55, 312, 348]
    and valley.chronicle.tip_at_month_end() * 50 < 8450
}

test "a cold climate runs over the ridges" {
  set_time_limit(2m)
  var valley = Valley.with_history()
  expect ridges_in(edit valley, 110, warmth: -2.0) == [55]
  expect ridges_in(edit valley, 145, warmth: -2.0) == []
}

test "a climate that's held warm and then made warmer leaves a third ridge" {
  set_time_limit(2m)
  var valley = Valley.with_history()
  expect ridges_in(edit valley, 200, warmth: 2.0) == [55, 98]
  expect ridges_in(edit valley, 210, warmth: 4.0).size == 3
  expect dated(valley.chronicle)[2].1 == 6800
}
