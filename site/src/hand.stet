// What a visitor's finger does to the valley.
import shading { Vec2 }
import ./cliffs { Crag }
import ./rubble { Rock }
import ./valley { Valley }

// A drag acts at points that are this many cells apart, however fast it is.
const stroke_spacing: F32 = 0.3

// A rockfall begins with this many boulders at once.
const first_boulders = 10

pub type Tool = rubble | snow
pub type Phase = press | drag | lift

pub data Touch { phase: Phase, place: Vec2, tool: Tool, rock: Rock }

// `at` is where the finger last acted, while it's down.
pub type Hand { at: Vec2? = none }

pub fn Hand.new() -> Hand { Hand {} }

pub fn Hand.touch(edit self, edit world: Valley, touch: Touch) {
  match touch.phase {
    :press => @press(edit world, touch)
    :drag => @drag(edit world, touch)
    :lift => @at = none
  }
}

fn Hand.press(edit self, edit world: Valley, touch: Touch) {
  @at = touch.place
  match touch.tool {
    :snow => world.paint_snow(touch.place)
    :rubble => {
      crag = Crag { place: touch.place, rock: touch.rock }
      for _ in 0..first_boulders { world.tip_boulder(crag) }
      world.start_rockfall(crag)
    }
  }
}

fn Hand.drag(edit self, edit world: Valley, touch: Touch) {
  var place = @at else return
  while (touch.place - place).length() >= stroke_spacing {
    place += (touch.place - place).normalize_or_zero() * stroke_spacing
    match touch.tool {
      :snow => world.paint_snow(place)
      :rubble => world.tip_boulder(Crag { place, rock: touch.rock })
    }
  }

  @at = place
}
