// What a visitor's finger does to the valley.
import shading { Vec2 }
import ./choosing
import ./cliffs { Crag }
import ./grid
import ./journey { Journey }
import ./rubble { Rock }
import ./valley { Valley }

// A drag acts at points that are this many cells apart, however fast it is.
const stroke_spacing: F32 = 0.3

// A rockfall begins with this many boulders at once.
const first_boulders = 10

pub type Tool = rubble | snow | pan

// A touch is canceled when it turns out to be moving the map, or the browser interrupts it. It
// skips to a place, with no line between, when the map has moved under it.
pub type Phase = press | drag | skip | lift | cancel

// `reach` is the radius of the fingertip, in cells.
pub data Touch { phase: Phase, place: Vec2, reach: F32, tool: Tool, rock: Rock }

// A finger notes its boulder as it lands, since that will have moved on by the time it lifts. Once
// it's drawing, its place is where it last acted.
type Finger = up | landed(place: Vec2, boulder: Int?) | on_boulder(Vec2) | drawing(Vec2)

// `chosen` is the number of the boulder that was last touched, or that the tour is showing.
pub type Hand { finger: Finger = :up, pub readonly chosen: Int? = none }

pub fn Hand.new() -> Hand { Hand {} }

// `unspent` says how far along their moves the boulders are drawn.
pub fn Hand.touch(edit self, edit world: Valley, touch: Touch, unspent: F32) {
  claim touch.explains(old world, world)

  // A finger that has only just landed may be half of a pinch, so it changes nothing yet. Nor does
  // it if it's canceled.
  claim if touch.phase is :press | :cancel {
    identical(world, old world) and @chosen == old @chosen
  }

  // A tap of snow lays a drift just where it landed, unless it chooses a boulder.
  claim if touch.phase == :lift and touch.tool == :snow {
    match old @finger {
      :landed(place, none) => world.has_drift_along([place], old world)
      else => identical(world, old world)
    }
  }

  match touch.phase {
    :press => {
      boulder = choosing.boulder_under(world.rubble, touch.place, touch.reach, unspent)
      @finger = :landed(touch.place, boulder)
    }
    :drag => {
      @begin(edit world, touch)
      @drag(edit world, touch)
    }
    :skip => {
      @begin(edit world, touch)
      match @finger {
        :on_boulder(_) => @finger = :on_boulder(touch.place)
        :drawing(_) => @finger = :drawing(touch.place)
        else => {}
      }
    }
    :lift => {
      @begin(edit world, touch)
      @finger = :up
    }
    :cancel => @finger = :up
  }
}

// Acts where the finger landed. A boulder there is chosen, whichever tool is in hand.
fn Hand.begin(edit self, edit world: Valley, touch: Touch) {
  claim touch.explains(old world, world)

  :landed(place, boulder) = @finger else return
  if boulder is not none {
    (@finger, @chosen) = (:on_boulder(place), boulder)
    return
  }

  @finger = :drawing(place)
  match touch.tool {
    :pan => {}
    :snow => world.paint_stroke([place])
    :rubble => {
      crag = Crag { place, rock: touch.rock }
      for _ in 0..first_boulders {
        invariant touch.explains(old world, world)

        world.shed_boulder(crag)
      }

      world.start_rockfall(crag)
    }
  }
}

fn Hand.drag(edit self, edit world: Valley, touch: Touch) {
  claim touch.explains(old world, world)

  var place = match @finger {
    :on_boulder(start) if (touch.place - start).length() >= touch.reach * 2 => start
    :drawing(last) => last
    else => return
  }

  var stroke = List<Vec2>()
  while (touch.place - place).length() >= stroke_spacing {
    place += (touch.place - place).normalize_or_zero() * stroke_spacing
    stroke.push(place)
  }

  @finger = :drawing(place)
  match touch.tool {
    :pan => {}
    :snow => world.paint_stroke(stroke)
    :rubble => for step in stroke {
      invariant touch.explains(old world, world)

      world.shed_boulder(Crag { place: step, rock: touch.rock })
    }
  }
}

pub fn Hand.chosen_journey(self, world: Valley) -> Journey? {
  number = try @chosen
  boulder = world.rubble.boulders[number]
  steps = world.tip_now() - world.chronicle.tip_at_fall(number, boulder.fell_in)
  Journey.of(number, boulder, world.month, steps * grid.cell_meters)
}

pub fn Hand.choose_boulder(edit self, number: Int) { @chosen = number }

pub fn Hand.forget_boulder(edit self) { @chosen = none }

// Only the snow tool changes the ice. Only the rubble tool adds boulders, and they're of the rock
// that was picked.
pub spec fn Touch.explains(self, before: Valley, after: Valley) -> Bool {
  if @tool == :snow { return after.is_only_drifted_since(before) }
  after.is_undisturbed_since(before) and every k, boulder in after.rubble.boulders {
    k < before.rubble.boulders.size or (@tool == :rubble and boulder.rock == @rock)
  }
}
