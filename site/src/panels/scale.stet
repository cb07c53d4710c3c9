// The bar that shows how large the map is.

// In pixels. The styles leave this much room.
const longest_bar = 100.0

pub view Scale(meters_per_pixel: F64) {
  meters = round_distance(longest_bar * meters_per_pixel)

  <div class="scale" role="img" aria-label="A scale bar of {written(meters)}">
    {written(meters)}
    <div class="bar" style.width="{F64(meters) / meters_per_pixel}px"></div>
  </div>
}

// The longest of 1, 2, 5, 10, 20, 50 and so on that fits in this many meters.
fn round_distance(room: F64) -> Int {
  var power = 1
  while F64(power * 10) <= room { power *= 10 }
  if F64(power * 5) <= room {
    power * 5
  } else if F64(power * 2) <= room {
    power * 2
  } else {
    power
  }
}

fn written(meters: Int) -> Text {
  if meters < 1000 { "{meters} m" } else { "{meters / 1000} km" }
}

test round_distance {
  31.0   => 20
  250.0  => 200
  500.0  => 500
  999.9  => 500
  1000.0 => 1000
  2182.0 => 2000
}

expect written(500) == "500 m" and written(2000) == "2 km"
