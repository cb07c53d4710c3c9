import shading { random }
import ./valley { Valley }

// This goes through the whole valley in the order that it's drawn, with no short cuts.
test "the boulder on top is the last that's drawn over a place, at any time in the month" {
  set_time_limit(4m)
  fallen = Valley.with_history().rubble
  var stones = List<Stone>(), buried = 0, missed = 0
  for number, boulder in fallen.boulders {
    stones.push(Stone(number, 0, boulder.at.place(), boulder.motion.cells()))
  }

  for unspent in [F32(0), 0.6] {
    radii = stones.map(
      stone => stone.exposed_radius(stones.sum(other => other.grit_at(stone.place, unspent)))
    )
    for aimed_at in 0..stones.size by 5 {
      place = stones[aimed_at].place_after(unspent)
        + direction(random(aimed_at) * tau) * (random(-aimed_at) * 0.5)
      var painted: Int? = none
      for number, stone in stones {
        if stone.side_at(place - stone.place_after(unspent)).0 <= radii[number] { painted = number }
      }

      expect on_top(fallen, place, unspent) == painted
      if painted is some(top) { buried += Int(top > aimed_at) } else { missed += 1 }
    }
  }

  expect buried > 100 and missed > 100
}
