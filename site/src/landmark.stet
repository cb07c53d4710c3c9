// The places that signs point at.
import shading { Vec2 }
import ./grid
import ./stripe { Stripe }
import ./valley { Valley }

// No two ridges that stand together have the same year.
pub type Topic = tip | snow_line | stripe | ridge(year: Int)

// Whether it's later in the list of landmarks.
pub fn Topic.follows(self, other: Topic) -> Bool { @position() > other.position() }

fn Topic.position(self) -> (Int, Int) {
  match self {
    :tip => (0, 0)
    :snow_line => (1, 0)
    :stripe => (2, 0)
    :ridge(year) => (3, year)
  }
}

pub data Landmark { topic: Topic, place: Vec2 }

// Those that the valley has, in the order of `Topic`, with the oldest ridge first. `snow_line` is
// an altitude in meters.
pub fn all_in(world: Valley, marked: Stripe?, snow_line: F64) -> List<Landmark> {
  // There's one for each dated ridge, and any that's called a ridge has a dated one's year and
  // place.
  claim every ridge in world.chronicle.ridges {
    any mark in result { mark.topic == :ridge(ridge.left_in / 12) }
  }

  claim every mark in result {
    if mark.topic is :ridge(year) {
      any ridge in world.chronicle.ridges {
        ridge.left_in / 12 == year and identical(mark.place, world.survey.middle[ridge.tip - 1])
      }
    }
  }

  iced = world.survey.middle[..world.tip_now()]
  var marks = List<Landmark>()
  if 0 < iced.size < world.survey.middle.size {
    marks.push(Landmark { topic: :tip, place: iced[iced.size - 1] })
  }

  if crossing(world, iced, snow_line) is some(place) {
    marks.push(Landmark { topic: :snow_line, place })
  }

  if marked is some(spot) { marks.push(Landmark { topic: :stripe, place: spot.place }) }
  for ridge in world.chronicle.ridges {
    marks.push(Landmark { topic: :ridge(ridge.left_in / 12), place: ridge.place(world.survey) })
  }

  marks
}

// The tip moves a whole step at a time, so its sign glides there from where it was `seconds` ago.
// None is ever more than a step behind.
pub fn Landmark.gliding(self, earlier: [Landmark], seconds: F64) -> Landmark {
  before = earlier.first_where(mark => mark.topic == @topic) else return self
  lag = before.place - @place
  left = (lag.length() * F32(1.0 - seconds * 6.0)).clamp(0, 1)
  Landmark { ..self, place: @place + lag.normalize_or_zero() * left }
}

// Where the ice's surface first drops below an altitude, between one step and the next.
fn crossing(world: Valley, steps: [Vec2], altitude: F64) -> Vec2? {
  heights = steps.map(step => F64(world.ice.surface[grid.cell_at(step)]) / 1000.0 - altitude)
  below = try heights.find_where(height => height < 0.0)
  if below == 0 { return none }
  share = heights[below - 1] / (heights[below - 1] - heights[below])
  steps[below - 1].mix(steps[below], F32(share))
}
