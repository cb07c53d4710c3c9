import shading { vec2 }
import ./weather

fn topics(world: Valley, snow_line: F64 = 2400.0) -> List<Topic> {
  all_in(world, stripe.find(world, none), snow_line).map(mark => mark.topic)
}

test "the opening valley has a tip, a snow line, a stripe and two ridges" {
  set_time_limit(2m)
  world = Valley.with_history()
  expect topics(world) == [:tip, :snow_line, :stripe, :ridge(55), :ridge(98)]

  // The tip is at 8,250 m, and it left the ridges from 9,000 m and 8,450 m.
  [tip, snow, oldest, newest] = all_in(world, none, 2459.5) else panic("all but the stripe")
  middle = world.survey.middle
  expect [tip.place, oldest.place, newest.place] == [middle[164], middle[179], middle[168]]

  heights = middle.map(step => world.ice.surface[grid.cell_at(step)])
  expect heights[..81].all(height => height >= 2_459_500) and heights[81] < 2_459_500
  expect middle[80].x <= snow.place.x < middle[81].x

  // The ice never drops below this one, though the bare ground beyond it does.
  expect not topics(world, snow_line: 1720.0).has(:snow_line)
}

expect topics(Valley()) == []

test "there's no tip while the ice reaches the map's edge" {
  set_time_limit(2m)
  var world = Valley.with_history()
  for month in 0..192 {
    if month % 60 == 0 {
      for x in 130..190 { world.paint_stroke([vec2(F32(x), 58)]) }
    }

    world.pass_month(weather.coldest)
    is_unbroken = world.survey.middle.all(step => world.ice.depth(grid.cell_at(step)) > 0)
    expect topics(world).has(:tip) != is_unbroken
    expect not (topics(world).has(:tip) and world.speeds().is_at_edge)
  }

  expect topics(world) == [:snow_line, :stripe] and world.speeds().is_at_edge
}

test "a sign glides to its place without passing it, and is never more than a step behind" {
  (goal, seconds) = (Landmark { topic: :tip, place: vec2(100, 50) }, each(0.016, 0.1))
  var shown = goal.gliding([Landmark { topic: :tip, place: vec2(140, 50) }], seconds)
  expect shown.place == vec2(101, 50)
  for _ in 0..60 {
    next = goal.gliding([shown], seconds)
    expect 100 <= next.place.x <= shown.place.x
    shown = next
  }

  expect shown.place.x < 100.01 and goal.gliding([], seconds) == goal
}
