test "a window that's wider than the map loses as much from the top as from the bottom" {
  viewport = Viewport { width: 1536.0, height: 800.0 }
  expect viewport.place_at(0.0, 0.0) == vec2(0, 10)
  expect viewport.place_at(1536.0, 800.0) == vec2(192, 110)
}

test "a tall window has the west at its top and the north on its right" {
  viewport = Viewport { width: 480.0, height: 768.0 }
  expect viewport.place_at(480.0, 0.0) == vec2(0, 0)
  expect viewport.place_at(0.0, 768.0) == vec2(192, 120)
}
