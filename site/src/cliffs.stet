// Where rock falls from. A few colored crags crumble all the time, and each draws a stripe on the
// ice below it. Gray rock falls here and there, and visitors can start rockfalls of their own.
import math { tau }
import shading { Vec2, direction, random, vec2 }
import ./grid
import ./ice { Ice }
import ./rubble { Rock, Rubble }
import ./spot { Spot }
import ./terrain { Land }

// The cliffs stop crumbling by themselves when this many boulders are left, to save them for
// visitors.
pub const reserve = 20_000

// A visitor's rockfall goes on for this long, so that one touch is enough to draw a stripe.
const rockfall_months = 180
const most_rockfalls = 12

pub data Crag { place: Vec2, rock: Rock }

// The first three are on the spurs where two streams of ice meet, and the rest are on headwalls.
pub const crags: [Crag; _] = [
  Crag { place: vec2(47, 52.5), rock: :jasper },
  Crag { place: vec2(55, 70), rock: :slate },
  Crag { place: vec2(73, 37), rock: :serpentine },
  Crag { place: vec2(77, 116.5), rock: :porphyry },
  Crag { place: vec2(4, 49), rock: :sandstone },
  Crag { place: vec2(15.5, 100), rock: :serpentine },
  Crag { place: vec2(19, 12), rock: :porphyry },
  Crag { place: vec2(66, 3), rock: :sandstone },
]

data Rockfall { crag: Crag, ends_in: Int }

// `walls` are the places just above the snowfields.
pub type Cliffs { walls: List<Vec2>, rockfalls: List<Rockfall> = [] }

pub fn Cliffs.new(lands: [Land]) -> Cliffs {
  var walls = List<Vec2>()
  for cell, land in lands {
    if 190 < land.above_floor < 260 and land.altitude > 3000 { walls.push(grid.center_of(cell)) }
  }

  Cliffs { walls }
}

// If too many are falling already, the oldest stops.
pub fn Cliffs.start_rockfall(edit self, crag: Crag, month: Int) {
  if @rockfalls.size == most_rockfalls { _ = @rockfalls.remove(0) }
  @rockfalls.push(Rockfall { crag, ends_in: month + rockfall_months })
}

// Lets a month's boulders fall.
pub fn Cliffs.crumble(edit self, edit fallen: Rubble, ice: Ice, month: Int) {
  claim (old fallen.boulders).is_prefix_of(fallen.boulders)

  // Once 180,000 have fallen, only a visitor's rockfall adds more.
  claim if (old @rockfalls).is_empty() and old fallen.boulders.size >= 180_000 {
    fallen == old fallen
  }

  @rockfalls.retain(rockfall => month <= rockfall.ends_in)
  for rockfall in @rockfalls { rockfall.crag.shed(edit fallen, ice, month) }
  if fallen.boulders.size >= rubble.supply - reserve { return }

  for k, crag in crags {
    if (month + k) % 4 == 0 { crag.shed(edit fallen, ice, month) }
  }

  wall = @walls.get((random(month) * F32(@walls.size)).to_int_clamped()) else return
  if month % 4 == 0 {
    Crag { place: wall, rock: :gneiss }.shed(edit fallen, ice, month)
  }
}

// Lets one boulder fall, from somewhere close by.
pub fn Crag.shed(self, edit fallen: Rubble, ice: Ice, month: Int) {
  seed = fallen.boulders.size * 2
  offset = direction(random(seed) * tau) * (random(seed + 1) * 0.8)
  fallen.let_fall(@rock, Spot.nearest(@place + offset), ice, month)
}
