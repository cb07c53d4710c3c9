import ./grid

fn Valley.pass_years(edit self, years: Int, warmth: F64) {
  for _ in 0..years * 12 { @pass_month(warmth) }
}

test "snow gathers in the hollows, and flows out to where it could never have lasted" {
  var valley = Valley()
  valley.pass_years(50, 0.0)
  lowest = List
    .filled_by(grid.cell_count, cell => cell)
    .filter(cell => valley.ice.depth(cell) > 0)
    .map(cell => valley.ice.surface[cell] / 1000)
    .min()
  expect F64(lowest else 9999) < weather.snow_line(0.0) - 100.0
}
