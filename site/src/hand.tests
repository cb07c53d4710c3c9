import shading { vec2 }
import ./fixtures { touch }

test "a quick drag of snow leaves no gaps, and nothing is painted once the finger lifts" {
  var world = Valley(), hand = Hand()
  hand.touch(edit world, touch(:press, vec2(10, 10), :snow), 0)
  hand.touch(edit world, touch(:drag, vec2(90, 10), :snow), 0)
  hand.touch(edit world, touch(:lift, vec2(90, 10), :snow), 0)
  hand.touch(edit world, touch(:drag, vec2(90, 60), :snow), 0)
  for x in 10..90 {
    expect world.weather.storms[grid.cell_at(vec2(F32(x), 10))] == 1.0
  }

  expect world.weather.storms[grid.cell_at(vec2(90, 40))] == 0.0
  expect world.rubble.boulders.is_empty()
}

test "a finger that skips paints nothing on the way, and then draws on from there" {
  var world = Valley(), hand = Hand()
  hand.touch(edit world, touch(:press, vec2(10, 10), :snow), 0)
  hand.touch(edit world, touch(:skip, vec2(80, 10), :snow), 0)
  hand.touch(edit world, touch(:drag, vec2(90, 10), :snow), 0)
  for x in 0..100 {
    is_drifted = world.ice.depth(grid.cell_at(vec2(F32(x), 10))) > 0
    expect is_drifted == (x is 8..=11 | 78..=91)
  }
}

test "a line of rubble across the glacier bends forward in the middle, even as it shrinks" {
  set_time_limit(2m)
  var world = Valley.with_history(), hand = Hand()
  hand.touch(edit world, touch(:press, vec2(38, 54), :rubble), 0)
  first = world.rubble.boulders.size + first_boulders
  hand.touch(edit world, touch(:drag, vec2(38, 74), :rubble), 0)
  last = world.rubble.boulders.size
  for _ in 0..24 { world.pass_month(2.0) }

  line = world.rubble.boulders[first..last].map(boulder => boulder.at.place().x)
  middle = line[line.size / 2]
  expect world.speeds().front < 0 and middle > 41
  expect middle > line[3] + 1 and middle > line[line.size - 4] + 1
}

test "a shaky touch on a boulder chooses it and does nothing else, with any tool" {
  tool = each(Tool.all)
  var world = Valley(), hand = Hand()
  world.shed_boulder(Crag { place: vec2(170, 60), rock: :slate })
  at = world.rubble.boulders[0].at.place()
  hand.touch(edit world, touch(:press, at, tool), 0)
  hand.touch(edit world, touch(:drag, vec2(at.x + 0.8, at.y), tool), 0)
  hand.touch(edit world, touch(:lift, vec2(at.x + 0.8, at.y), tool), 0)
  expect hand.chosen_journey(world)?.rock == :slate
  expect world.rubble.boulders.size == 1 and world.weather.storms.all(storm => storm == 0.0)
}

test "a canceled touch does nothing, even if its finger then moves on and lifts" {
  (tool, is_on_boulder) = (each(Tool.all), each(true, false))
  var world = Valley(), hand = Hand()
  world.shed_boulder(Crag { place: vec2(170, 60), rock: :slate })
  at = if is_on_boulder { world.rubble.boulders[0].at.place() } else { vec2(20, 20) }
  before = copy world
  hand.touch(edit world, touch(:press, at, tool), 0)
  for phase in [Phase.cancel, :skip, :drag, :lift] {
    hand.touch(edit world, touch(phase, vec2(90, 60), tool), 0)
  }

  expect world.rubble == before.rubble and world.weather == before.weather and hand.chosen is none
}

test "a slow tap chooses the boulder that it landed on, though that has rolled away" {
  tool = each(Tool.all)
  var world = Valley(), hand = Hand()
  world.shed_boulder(Crag { place: vec2(34, 75), rock: :slate })
  at = world.rubble.boulders[0].at.place()
  hand.touch(edit world, touch(:press, at, tool), 0)
  for _ in 0..24 { world.pass_month(4.0) }
  expect (world.rubble.boulders[0].at.place() - at).length() > 1

  hand.touch(edit world, touch(:lift, at, tool), 0)
  expect hand.chosen == 0
}
