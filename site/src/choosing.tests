import math { tau }
import shading { direction, random }
import ./fixtures { bare_ground }
import ./grid
import ./spot { Spot }
import ./valley { Valley }

// This goes through the whole valley in the order that it's drawn, with no short cuts.
test "the boulder on top is the last that's drawn over a place, at any time in the month" {
  set_time_limit(4m)
  fallen = Valley.with_history().rubble
  var stones = List<Stone>(), buried = 0, missed = 0
  for number, boulder in fallen.boulders {
    stones.push(Stone(number, 0, boulder.at.place(), boulder.motion.cells()))
  }

  for unspent in [F32(0), 0.6] {
    radii = stones.map(
      stone => stone.exposed_radius(stones.sum(other => other.grit_at(stone.place, unspent)))
    )
    for aimed_at in 0..stones.size by 5 {
      place = stones[aimed_at].place_after(unspent)
        + direction(random(aimed_at) * tau) * (random(-aimed_at) * 0.5)
      var painted: Int? = none
      for number, stone in stones {
        if stone.side_at(place - stone.place_after(unspent)).0 <= radii[number] { painted = number }
      }

      expect on_top(fallen, place, unspent) == painted
      if painted is some(top) { buried += Int(top > aimed_at) } else { missed += 1 }
    }
  }

  expect buried > 100 and missed > 100
}

test "where no boulder is drawn, a touch finds the nearest, if one is within reach" {
  var fallen = Rubble()
  bare = bare_ground()
  for x in [10, 14, 12] {
    fallen.let_fall(:slate, Spot.nearest(vec2(F32(x), 5)), bare, 0)
  }

  expect boulder_under(fallen, vec2(13.2, 5), 4, 0) == 1
  expect boulder_under(fallen, vec2(19, 5), 4, 0) is none
}

test "the tour's boulder has to be riding, and to have come a kilometer" {
  var fallen = Rubble(), ice = bare_ground()
  for cell in 0..grid.cell_count / 2 { ice.add_snow(cell, 1) }

  // The first has no ice under it. Each goes 10 meters a month, but for the last, which goes 5.
  for y in [70, 10, 53] {
    fallen.let_fall(:slate, Spot.nearest(vec2(60, F32(y))), ice, 0)
  }

  for month in 1..=201 {
    fallen.pass_month(ice, month, (number, _) => spot.Shift {
      x: if number == 2 { 500 } else { 1000 },
    })

    if month == 99 { expect traveler(fallen) is none }
    if month == 101 { expect traveler(fallen) == 1 }
  }

  expect traveler(fallen) == 2
}
