// Finds a spot on a colored stripe, for a sign to point at. The spot stays still while the stripe's
// boulders stream past it.
import shading { Vec2, vec2 }
import ./grid
import ./rubble { Rock }
import ./valley { Valley }

// The first search starts here, where the stripes are far apart and no panel hides them.
const first_guess: Vec2 = vec2(99, 51.5)

// A stripe's boulders are in a lane that follows the current, and reaches this many cells each way.
const lane_length: F32 = 5
const lane_width: F32 = 0.4

pub data Stripe { place: Vec2, rock: Rock }

// It takes more to choose a spot than to keep one, so that the sign doesn't hop about.
pub fn find(world: Valley, last: Stripe?) -> Stripe? {
  riders = world.rubble.boulders.filter_map(boulder => {
    if boulder.stage != :carried or boulder.rock == :gneiss { return none }
    Stripe { place: boulder.at.place(), rock: boulder.rock }
  })

  if last is some(kept) and kept.is_amid(riders, 1, world) { return kept }

  // One of each color in a cell is enough, and keeps a heap of rubble from slowing the search.
  var seen = Set<(Int, Rock)>(), choices = List<Stripe>()
  for rider in riders {
    if seen.add((grid.cell_at(rider.place), rider.rock)) { choices.push(rider) }
  }

  near = last?.place else first_guess
  choices.sort_by(choice => (choice.place - near).length().to_int_clamped())
  choices.first_where(choice => choice.is_amid(choices, 3, world))
}

// Whether it's on the ice, with this many boulders of its color both ahead of it and behind it.
fn Stripe.is_amid(self, riders: [Stripe], needed: Int, world: Valley) -> Bool {
  forward = world.currents.at(@place).normalize_or_zero()
  var ahead = 0, behind = 0
  for rider in riders {
    offset = rider.place - @place
    if rider.rock != @rock or offset.dot(forward.perpendicular()).abs() > lane_width { continue }
    along = offset.dot(forward)
    if 0.5 < along < lane_length { ahead += 1 }
    if 0.5 < -along < lane_length { behind += 1 }
  }

  min(ahead, behind) >= needed and world.ice.depth(grid.cell_at(@place)) > 0
}
