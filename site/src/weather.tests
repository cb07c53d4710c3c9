// Level ground under 100 meters of ice.
fn plain(altitude: Int, above_floor: F32) -> (Weather, Ice) {
  var ice = Ice(List.filled(cell_count, (altitude - 100) * 1000))
  for cell in 0..cell_count { ice.add_snow(cell, 100_000) }
  (Weather(List.filled(cell_count, Land { altitude: F32(altitude), above_floor })), ice)
}

fn monthly_gain(altitude: Int, warmth: F64) -> Int {
  var (weather, ice) = plain(altitude, 0)
  weather.pass_month(edit ice, warmth)
  ice.depth(0) - 100_000
}

test "a hollow gains ice above the snow line, and loses it below" {
  warmth = each(coldest, 0.0, warmest)
  line = snow_line(warmth).to_int_clamped()
  expect monthly_gain(line + 30, warmth) > 0
  expect monthly_gain(line - 30, warmth) < 0
}

expect monthly_gain(2000, 1.0) < monthly_gain(2000, 0.0)

test "a painted storm snows on a bare peak, only where it's painted, and then blows over" {
  var (weather, ice) = plain(3500, 500)
  weather.paint(grid.center_of(1000), 5)
  weather.pass_month(edit ice, 0.0)
  expect ice.depth(1000) > 101_000
  expect ice.depth(1006) < 100_000

  for _ in 0..240 { weather.pass_month(edit ice, 0.0) }
  expect weather.storms.all(storm => storm == 0.0)
}

test "a storm that's painted every month stops deepening the ice at 320 meters" {
  var (weather, ice) = plain(3500, 500)
  for _ in 0..300 {
    weather.paint(grid.center_of(1000), 5)
    weather.pass_month(edit ice, coldest)
  }

  expect 319_000 < ice.depth(1000) < 322_000
}
