import ./cliffs { Crag }
import ./climate

test "through a cycle of climate, the spot is always on a stripe, and hardly ever moves" {
  set_time_limit(4m)
  var world = Valley.with_history(), last: Stripe? = none, moves = 0
  for _ in 0..250 * 12 {
    spot = find(world, last) else panic("the crags never stop")
    if last != spot { moves += 1 }
    last = spot
    expect spot.rock != :gneiss and world.rubble.boulders.any(boulder => {
      boulder.rock == spot.rock
        and boulder.stage == :carried
        and (boulder.at.place() - spot.place).length() < 2.5
    })

    world.pass_month(climate.warmth_in(world.month))
  }

  expect moves < 12
}

// A rockfall of this color is the only one, and it stops after fifteen years.
test "a visitor's stripe counts until it has melted out, but a line across the ice isn't one" {
  set_time_limit(2m)
  var world = Valley.with_history()
  for k in 0..40 {
    world.shed_boulder(Crag { place: vec2(120, 62 + F32(k) * 0.3), rock: :basalt })
  }

  expect find(world, Stripe { place: vec2(120, 68), rock: :basalt })?.rock != some(:basalt)

  world.start_rockfall(Crag { place: vec2(150, 68), rock: :quartz })
  for _ in 0..120 { world.pass_month(-0.7) }
  riding =
    world.rubble.boulders.filter(boulder => boulder.rock == :quartz and boulder.stage == :carried)
  spot = Stripe { place: riding[riding.size / 2].at.place(), rock: :quartz }
  expect find(world, spot) == spot

  for _ in 0..600 { world.pass_month(-0.7) }
  expect find(world, spot) is some(other) and other.rock != :quartz
}
