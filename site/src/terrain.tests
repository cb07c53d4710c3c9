fn altitude_at(place: Vec2) -> F32 { land_at(place).altitude }

test "every valley falls from its head to its mouth" {
  for valley in valleys {
    floors = valley.map(point => altitude_at(vec2(point.x, point.y)))
    for k in 1..floors.size { expect floors[k] < floors[k - 1] }
  }
}

test "the narrows have high walls on both sides" {
  floor = altitude_at(vec2(126, 66))
  expect altitude_at(vec2(122, 44)) > floor + 250
  expect altitude_at(vec2(126, 88)) > floor + 250
}
