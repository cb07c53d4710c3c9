import random
import shading { vec2 }
import ./fixtures { pass_until }
import ./grid

fn Valley.pass_years(edit self, years: Int, warmth: F64) {
  for _ in 0..years * 12 { @pass_month(warmth) }
}

test "snow gathers in the hollows, and flows out to where it could never have lasted" {
  var valley = Valley()
  valley.pass_years(50, 0.0)
  lowest = List
    .filled_by(grid.cell_count, cell => cell)
    .filter(cell => valley.ice.depth(cell) > 0)
    .map(cell => valley.ice.surface[cell] / 1000)
    .min()
  expect F64(lowest else 9999) < weather.snow_line(0.0) - 100.0
}

test "a boulder that's tipped from a cliff rolls onto the ice, rides it, and is left at its edge" {
  set_time_limit(2m)
  var valley = Valley.with_history()
  (number, start) = (valley.rubble.boulders.size, vec2(34, 75))
  valley.shed_boulder(Crag { place: start, rock: :slate })
  expect valley.ice.depth(grid.cell_at(start)) == 0

  valley.pass_years(4, 1.0)
  expect valley.rubble.boulders[number].stage == :carried

  valley.pass_years(100, 1.0)
  valley.pass_years(10, 2.0)
  boulder = valley.rubble.boulders[number]
  expect boulder.stage == :resting and boulder.at.place().x > 125
}

test "a boulder that's tipped onto the ice is riding it at once" {
  var valley = Valley()
  valley.pass_years(1, 0.0)
  valley.shed_boulder(Crag { place: vec2(20, 56), rock: :quartz })
  boulder = valley.rubble.boulders.last() else panic("one was just tipped")
  expect valley.ice.depth(boulder.at.cell()) > 0 and boulder.stage == :carried
}

// The farthest column that the ice reaches in a row.
fn Valley.last_iced_column(self, row: Int) -> F32 {
  depths = List.filled_by(grid.columns, column => @ice.depth(row * grid.columns + column))
  F32(depths.find_last_where(depth => depth > 0) else 0)
}

// How many boulders rest in a patch that's three cells long and ten wide.
fn Valley.resting_near(self, x: F32, row: Int) -> Int {
  @rubble.boulders.count(boulder => {
    offset = (boulder.at.place() - vec2(x, F32(row))).abs()
    boulder.stage == :resting and offset.x < 1.5 and offset.y < 5
  })
}

test "a tip that pauses leaves a curved ridge, and one that's drawing back only a scatter" {
  set_time_limit(2m)
  var valley = Valley.with_history()
  valley.pass_years(70, 0.0)
  (middle, flank) = (valley.last_iced_column(62), valley.last_iced_column(50))
  expect middle > flank + 2

  valley.pass_years(20, 3.0)
  expect valley.last_iced_column(62) < middle - 15
  expect valley.resting_near(middle + 1, 62) > 5 * valley.resting_near(middle - 7, 62) > 0
  expect valley.resting_near(flank + 1, 50) > 3 * valley.resting_near(flank - 7, 50)
}

test "through the whole cycle of climate, the ice flows forward even while the tip melts back" {
  set_time_limit(4m)
  var valley = Valley.with_history(), trends = List<survey.Trend>()
  for _ in 0..250 {
    valley.pass_years(1, climate.warmth_in(valley.month))
    expect valley.speeds().ice > 30
    trends.push(valley.speeds().trend())
  }

  for trend in survey.Trend.all { expect trends.count(seen => seen == trend) > 25 }
}

test "on Auto until year 352, no carried boulder is moved onto bare ground that's above its ice" {
  set_time_limit(4m)
  var valley = Valley.with_history(), lifted = 0, tipped_off = 0
  while valley.month < 352 * 12 {
    before = valley.rubble.boulders.map(boulder => (boulder.stage, boulder.at.cell()))
    valley.pass_month(climate.warmth_in(valley.month))
    for number, (stage, left) in before {
      reached = valley.rubble.boulders[number].at.cell()
      if stage != :carried or reached == left or valley.ice.depth(reached) > 0 { continue }
      if valley.ice.bed[reached] > valley.ice.surface[left] { lifted += 1 } else { tipped_off += 1 }
    }
  }

  expect lifted == 0 and tipped_off > 5000
}

// This looks at the valley as a whole, so it covers the code that calls the proved methods.
test "the rules hold every month, through blizzards, heat waves and rubble at the map's edges" {
  set_time_limit(4m)
  var valley = Valley.with_history(), rng = random.new(7)
  for month in 0..900 {
    place = vec2(F32(rng.between(-2, 194)), F32(rng.between(-2, 122)))
    valley.paint_stroke([place])
    valley.start_rockfall(Crag { place, rock: :quartz })
    before = valley.rubble.boulders.map(boulder => (boulder.rock, boulder.stage))
    valley.pass_month(if month / 300 == 1 { weather.warmest } else { weather.coldest })

    depths = List.filled_by(grid.cell_count, cell => valley.ice.depth(cell))
    expect depths.sum() == valley.ice.fallen - valley.ice.melted
    for number, (rock, stage) in before {
      boulder = valley.rubble.boulders[number]
      was_set_down = stage == :carried and boulder.stage != :carried
      expect boulder.rock == rock
      expect not was_set_down or depths[grid.cell_at(boulder.at.place())] == 0
    }
  }
}

// Someone keeps it cold, and paints snow from the tongue to the lake every five years.
test "a glacier that reaches the map's edge flows forward, and its tip goes no farther" {
  set_time_limit(2m)
  var valley = Valley.with_history()
  for _ in 0..3 {
    for x in 130..190 { valley.paint_stroke([vec2(F32(x), 58)]) }
    valley.pass_years(5, weather.coldest)
  }

  valley.pass_years(1, weather.coldest)
  expect valley.last_iced_column(58) == 191
  expect valley.speeds().ice > 0 and valley.speeds().front < 50
}

// A hash of every cell's ice and every boulder.
fn Valley.fingerprint(self) -> Int {
  numbers = @ice.surface
    + @rubble.boulders.flat_map(boulder => [boulder.at.x, boulder.at.y, Int(boulder.stage)])
    + @chronicle.tips
    + @last_iced
  var hash = 0
  for number in numbers { hash = (hash * 31 + number).floor_mod(1_000_000_007) }
  hash
}

// Any change to how the ice or the boulders move changes these figures.
test "the valley has its known fingerprint in years 102 and 210" {
  set_time_limit(4m)
  var valley = Valley.with_history()
  expect valley.fingerprint() == 664_076_862

  valley.start_rockfall(Crag { place: vec2(34, 75), rock: :quartz })
  pass_until(edit valley, 210)
  expect valley.fingerprint() == 631_811_867
}
