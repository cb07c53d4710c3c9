// The page's only way to reach the valley. This module and all that it imports are built as Wasm,
// which is over twice as fast here. Whatever it returns is copied, so the large results are plain
// lists of numbers.
import shading { Vec2 }
import ./choosing
import ./contour { Segment }
import ./grid { cell_count }
import ./hand { Hand, Touch }
import ./journey { Journey }
import ./landmark { Landmark }
import ./report { Report }
import ./stripe { Stripe }
import ./terrain { Land }
import ./valley { Valley }

// `changes` counts the months and the touches, so that the page can tell when its picture is stale.
// `marked` is where the Stripe sign points.
pub unique type Engine {
  valley: Valley,
  hand: Hand = Hand(),
  marked: Stripe? = none,
  changes: Int = 0,
}

pub spec fn Engine.continues(self, earlier: Engine) -> Bool { @valley.continues(earlier.valley) }

pub spec fn Engine.has_same_valley(self, earlier: Engine) -> Bool {
  identical(@valley, earlier.valley)
}

export fn start() -> Engine { opening(0) }

fn opening(changes: Int) -> Engine {
  world = Valley.with_history()
  Engine { marked: stripe.find(world, none), valley: world, changes }
}

export fn start_again(edit engine: Engine) {
  claim engine.changes > old engine.changes

  engine = opening(engine.changes + 1)
}

export fn pass_month(edit engine: Engine, warmth: F64) {
  claim engine.valley.is_month_after(old engine.valley) and engine.changes > old engine.changes

  engine.valley.pass_month(warmth)
  engine.marked = stripe.find(engine.valley, engine.marked)
  engine.changes += 1
}

export fn apply(edit engine: Engine, touch: Touch, unspent: F32) {
  claim touch.explains(old engine.valley, engine.valley) and engine.continues(old engine)
  claim engine.changes > old engine.changes

  engine.hand.touch(edit engine.valley, touch, unspent)
  engine.changes += 1
}

export fn changes(engine: Engine) -> Int { engine.changes }

export fn month(engine: Engine) -> Int { engine.valley.month }

export fn boulder_count(engine: Engine) -> Int { engine.valley.rubble.boulders.size }

export fn figures(engine: Engine) -> Report { Report.of(engine.valley) }

export fn landmarks(engine: Engine, snow_line: F64) -> List<Landmark> {
  landmark.all_in(engine.valley, engine.marked, snow_line)
}

export fn has_chosen(engine: Engine) -> Bool { engine.hand.chosen is not none }

export fn chosen_journey(engine: Engine) -> Journey? {
  spec chronicle = engine.valley.chronicle

  // The route and the years that are shown are the chosen boulder's own, and so is the month that
  // it's compared with.
  claim (result is none) == (engine.hand.chosen is none)
  claim if result is some(shown) {
    engine.hand.chosen == shown.number
      and engine.valley.rubble.boulders.get(shown.number) is some(boulder)
      and shown.tells_of(shown.number, boulder)
      and shown.years_traveled == boulder.months_traveled(engine.valley.month) / 12
      and shown.years_in_present_rest == boulder.months_in_present_rest(engine.valley.month) / 12
      and shown.tip_advance
        == (engine.valley.tip_now() - chronicle.tip_at_fall(shown.number, boulder.fell_in)) * 50
  }

  engine.hand.chosen_journey(engine.valley)
}

// Chooses a riding boulder that has come a kilometer, or returns false if there's none.
export fn choose_traveler(edit engine: Engine) -> Bool {
  claim identical(engine.valley, old engine.valley)

  number = choosing.traveler(engine.valley.rubble) else return false
  engine.hand.choose_boulder(number)
  true
}

export fn forget_boulder(edit engine: Engine) {
  claim identical(engine.valley, old engine.valley)

  engine.hand.forget_boulder()
}

// ## For drawing

export fn lands(engine: Engine) -> List<Land> { engine.valley.lands }

// The snow line, whose `altitude` is in meters. Its sign's dot goes by whole cells and glides, so
// it can be a few meters higher or lower, and the line is drawn at that height to pass through it.
export fn snow_line(engine: Engine, altitude: F64, dot: Vec2?) -> List<Segment> {
  ice = engine.valley.ice
  contour.across(ice, dot.map(place => contour.altitude_at(ice, place)) else (altitude * 1000.0))
}

// Each list has a number for each cell. Heights are in meters, and velocities in cells a month.
pub data Cells {
  depth: List<F32>,
  surface: List<F32>,
  east: List<F32>,
  south: List<F32>,
  years_bare: List<F32>,
  storm: List<F32>,
  freshness: List<F32>,
}

export fn cells(engine: Engine) -> Cells {
  world = engine.valley
  Cells {
    depth: List.filled_by(cell_count, cell => F32(world.ice.depth(cell)) / 1000),
    surface: world.ice.surface.map(height => F32(height) / 1000),
    east: List.filled_by(cell_count, cell => world.currents.in_cell(cell).x),
    south: List.filled_by(cell_count, cell => world.currents.in_cell(cell).y),
    years_bare: List.filled_by(cell_count, cell => world.years_bare(cell)),
    storm: world.weather.storms.map(storm => F32(storm)),
    freshness: List.filled_by(cell_count, cell => world.freshness(cell)),
  }
}

// Each boulder has four numbers in the first list, which are the x and y of its place and of its
// latest move, and its position in `Rock.all` in the second.
pub data Boulders { places_and_motions: List<F32>, rocks: List<u32> }

export fn boulders(engine: Engine) -> Boulders {
  // Every boulder is handed over to be drawn, as its own kind of rock.
  claim result.places_and_motions.size == 4 * engine.valley.rubble.boulders.size
  claim result.rocks == engine.valley.rubble.boulders.map(boulder => u32(Int(boulder.rock)))

  all = engine.valley.rubble.boulders
  var places_and_motions = List<F32>()
  for boulder in all {
    (place, motion) = (boulder.at.place(), boulder.motion.cells())
    places_and_motions.extend([place.x, place.y, motion.x, motion.y])
  }

  Boulders { places_and_motions, rocks: all.map(boulder => u32(Int(boulder.rock))) }
}
