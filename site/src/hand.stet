// What a visitor's finger does to the valley.
import shading { Vec2 }
import ./cliffs { Crag }
import ./journey { Journey }
import ./rubble { Rock }
import ./valley { Valley }

// A drag acts at points that are this many cells apart, however fast it is.
const stroke_spacing: F32 = 0.3

// A rockfall begins with this many boulders at once.
const first_boulders = 10

pub type Tool = rubble | snow | pan
pub type Phase = press | drag | lift

// `reach` is the radius of the fingertip, in cells.
pub data Touch { phase: Phase, place: Vec2, reach: F32, tool: Tool, rock: Rock }

// `at` is where the finger last acted, while it's down. `chosen` is the number of the boulder that
// it last touched, and `is_on_boulder` is true until it slides off that one.
pub type Hand { at: Vec2? = none, pub readonly chosen: Int? = none, is_on_boulder: Bool = false }

pub fn Hand.new() -> Hand { Hand {} }

pub fn Hand.touch(edit self, edit world: Valley, touch: Touch) {
  claim world.is_undisturbed_since(old world)

  // Only the rubble tool adds boulders, and they're of the rock that was picked.
  claim every k in old world.rubble.boulders.size..world.rubble.boulders.size {
    touch.tool == :rubble and world.rubble.boulders[k].rock == touch.rock
  }

  // A finger that has only just landed may be half of a pinch, so it changes nothing yet.
  claim if touch.phase == :press { identical(world, old world) and @chosen == old @chosen }

  match touch.phase {
    :press => @press(edit world, touch)
    :drag => @drag(edit world, touch)
    :lift => @at = none
  }
}

// A press on a boulder chooses it, whichever tool is in hand.
fn Hand.press(edit self, edit world: Valley, touch: Touch) {
  touched = journey.boulder_near(world.rubble, touch.place, touch.reach)
  (@at, @is_on_boulder) = (touch.place, touched is not none)
  if @is_on_boulder {
    @chosen = touched
    return
  }

  match touch.tool {
    :pan => {}
    :snow => world.paint_snow(touch.place)
    :rubble => {
      crag = Crag { place: touch.place, rock: touch.rock }
      for _ in 0..first_boulders { world.tip_boulder(crag) }
      world.start_rockfall(crag)
    }
  }
}

fn Hand.drag(edit self, edit world: Valley, touch: Touch) {
  var place = @at else return
  if @is_on_boulder and (touch.place - place).length() < touch.reach * 2 { return }

  @is_on_boulder = false
  while (touch.place - place).length() >= stroke_spacing {
    place += (touch.place - place).normalize_or_zero() * stroke_spacing
    match touch.tool {
      :pan => {}
      :snow => world.paint_snow(place)
      :rubble => world.tip_boulder(Crag { place, rock: touch.rock })
    }
  }

  @at = place
}

pub fn Hand.chosen_journey(self, world: Valley) -> Journey? {
  number = try @chosen
  Journey.of(number, world.rubble.boulders[number], world.month)
}

pub fn Hand.forget_boulder(edit self) { @chosen = none }
