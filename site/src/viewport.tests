test "a window that's wider than the map loses as much from the top as from the bottom" {
  viewport = Viewport { width: 1536.0, height: 800.0 }
  expect viewport.place_at(0.0, 0.0) == vec2(0, 10)
  expect viewport.place_at(1536.0, 800.0) == vec2(192, 110)
}

test "a tall window has the west at its top and the north on its right" {
  viewport = Viewport { width: 480.0, height: 768.0 }
  expect viewport.place_at(480.0, 0.0) == vec2(0, 0)
  expect viewport.place_at(0.0, 768.0) == vec2(192, 120)
}

test "a zoom keeps the same place under the pointer, whichever way the map is turned" {
  var viewport =
    each(Viewport { width: 1536.0, height: 800.0 }, Viewport { width: 390.0, height: 800.0 })
  (place, before) = (viewport.place_at(300.0, 200.0), viewport.lens().cells_per_pixel)
  viewport.follow(Motion { x: 300.0, y: 200.0, scale: 2.0 })
  expect (viewport.place_at(300.0, 200.0) - place).length() < 0.001
  expect viewport.lens().cells_per_pixel == before / 2
  expect (viewport.pixel_of(place) - vec2(300, 200)).length() < 0.01
}

test "the meters to a pixel are those between the places under two pixels" {
  (width, height) = each((960.0, 600.0), (1280.0, 720.0), (390.0, 672.0), (3840.0, 2160.0))
  var viewport = Viewport { width, height }
  viewport.follow(Motion { x: 100.0, y: 100.0, scale: each(1.0, 1.7, 99.0) })
  cells = (viewport.place_at(300.0, 50.0) - viewport.place_at(200.0, 50.0)).length()
  expect (F64(cells) * 50.0 - viewport.meters_per_pixel() * 100.0).abs() < 0.01
}
