// Which boulder's story is told: the one that a visitor touches, or one for the tour.
import shading { Vec2, vec2 }
import ./journey { kilometers_along, route_of }
import ./rubble { Rubble }
import ./spot { drawn_place }
import ./stone { Stone, heap_grit }

// A boulder that's this many cells from a place can't cover it, or leave grit under one that does.
const neighborhood: F32 = 4.5

// The number of the boulder that's drawn on top at a place. Where there's none, it's the one that's
// drawn nearest, if any is within `reach` cells.
pub fn boulder_under(fallen: Rubble, place: Vec2, reach: F32, unspent: F32) -> Int? {
  if on_top(fallen, place, unspent) is some(number) { return number }

  var nearest: Int? = none, least = reach
  for number, boulder in fallen.boulders {
    distance = (drawn_place(boulder.at.place(), boulder.motion.cells(), unspent) - place).length()
    if distance <= least { (nearest, least) = (number, distance) }
  }

  nearest
}

// The number of the boulder that's drawn on top at a place. Later ones cover earlier ones.
pub fn on_top(fallen: Rubble, place: Vec2, unspent: F32) -> Int? {
  var near = List<(Int, Stone)>()
  for number, boulder in fallen.boulders {
    (at, motion) = (boulder.at.place(), boulder.motion.cells())
    if (drawn_place(at, motion, unspent) - place).length() < neighborhood {
      near.push((number, Stone(number, u32(Int(boulder.rock)), at, motion)))
    }
  }

  for _, (number, stone) in reverse near {
    (outward, _) = stone.side_at(place - stone.place_after(unspent))

    // Adding up the grit is slow, so that waits for a stone that could be large enough.
    if outward > stone.exposed_radius(heap_grit) { continue }
    grit = near.sum(((_, other)) => other.grit_at(stone.place, unspent))
    if outward <= stone.exposed_radius(grit) { return number }
  }

  none
}

// The number of a riding boulder that has come at least a kilometer. It's the nearest to where the
// streams have just merged, since no panel hides that, and it has years still to ride from there.
pub fn traveler(fallen: Rubble) -> Int? {
  var nearest: Int? = none, least = F32.max_value()
  for number, boulder in fallen.boulders {
    distance = (boulder.at.place() - vec2(72, 53)).length()
    if boulder.stage == :carried
        and distance < least
        and kilometers_along(route_of(boulder)) >= 1.0 {
      (nearest, least) = (number, distance)
    }
  }

  nearest
}
