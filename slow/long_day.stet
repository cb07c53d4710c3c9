// Runs a valley as a visitor center would, until the cliffs stop crumbling. Visitors then tip the
// rest, and it runs for one more cycle of climate. It takes about three minutes:
//
//     stet build slow/long_day.stet && tmp/long_day
import /site/src/cliffs { Crag }
import /site/src/climate
import /site/src/grid
import /site/src/valley { Valley }

const cycle_months = 250 * 12

fn main() {
  var valley = Valley.with_history()
  while valley.rubble.boulders.size < 180_000 {
    if valley.month > 90_000 { panic("the cliffs should have shed 180,000 boulders by now") }
    pass_cycle(edit valley)
  }

  shed = valley.rubble.boulders.size
  pass_cycle(edit valley)
  if valley.rubble.boulders.size != shed or shed > 180_002 { panic("the cliffs used the reserve") }

  for cell in 0..grid.cell_count {
    valley.shed_boulder(Crag { place: grid.center_of(cell), rock: :quartz })
  }

  pass_cycle(edit valley)
  if valley.rubble.boulders.size != 200_000 { panic("the valley should have 200,000 boulders") }
}

// The proofs would allow a valley that had come to a stop, or whose routes filled the memory.
fn pass_cycle(edit valley: Valley) {
  var most_riding = 0
  for _ in 0..cycle_months / 12 {
    for _ in 0..12 { valley.pass_month(climate.warmth_in(valley.month)) }
    if valley.speeds().ice <= 30 { panic("the ice has stopped flowing forward") }
    most_riding =
      max(most_riding, valley.rubble.boulders.count(boulder => boulder.stage == :carried))
  }

  boulders = valley.rubble.boulders
  longest = boulders.map(boulder => boulder.route.size).max() else 0
  Console.print(
    "year {valley.month / 12}: {boulders.size} boulders, up to {most_riding} riding, longest route {longest}"
  )
  if most_riding < 500 { panic("the ice has stopped carrying boulders") }
  if longest > 200 { panic("a route is twice as long as the valley") }
}
