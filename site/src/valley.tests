import ./grid

fn Valley.pass_years(edit self, years: Int, warmth: F64) {
  for _ in 0..years * 12 { @pass_month(warmth) }
}

test "snow gathers in the hollows, and flows out to where it could never have lasted" {
  var valley = Valley()
  valley.pass_years(50, 0.0)
  lowest = List
    .filled_by(grid.cell_count, cell => cell)
    .filter(cell => valley.ice.depth(cell) > 0)
    .map(cell => valley.ice.surface[cell] / 1000)
    .min()
  expect F64(lowest else 9999) < weather.snow_line(0.0) - 100.0
}

test "a boulder that's tipped from a cliff rolls onto the ice, rides it, and is left at its edge" {
  set_time_limit(2m)
  var valley = Valley.with_history()
  (number, start) = (valley.rubble.boulders.size, vec2(34, 75))
  valley.tip_boulder(Crag { place: start, rock: :slate })
  expect valley.ice.depth(grid.cell_at(start)) == 0

  valley.pass_years(4, 1.0)
  expect valley.rubble.boulders[number].stage == :carried

  valley.pass_years(100, 1.0)
  valley.pass_years(10, 2.0)
  boulder = valley.rubble.boulders[number]
  expect boulder.stage == :resting and boulder.at.place().x > 125
}
