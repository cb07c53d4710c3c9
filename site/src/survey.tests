import shading { vec2 }
import ./fixtures { bare_ground, slab }

test "a tip that moves a cell each year moves at 50 meters a year" {
  (cells_a_year, trend) = each((1, Trend.growing), (0, Trend.paused), (-1, Trend.shrinking))
  var survey = Survey(List.filled_by(100, k => vec2(F32(k), 0)))
  for month in 0..60 {
    var ice = bare_ground()
    for cell in 0..50 + month / 12 * cells_a_year { ice.add_snow(cell, 80_000) }

    // A patch of snow farther down the valley isn't part of the glacier.
    ice.add_snow(90, month * 500)
    survey.record(ice)
    if month < 24 { continue }
    expect survey.speeds(Currents()) == Speeds { ice: 0, front: cells_a_year * 50 }
    expect survey.speeds(Currents()).trend() == trend
  }
}

test "the ice's speed is what really passed the step, and is negative if that went up the valley" {
  fall = each(5000, -5000)
  var ice = slab(80, fall, 0), currents = Currents()
  currents.run(edit ice)

  // The step that's read is eight from the end. Whatever is missing behind it has gone past it.
  millimeters_gone = List.filled_by(92, cell => 80_000 - ice.depth(cell)).sum()
  meters_a_year = (F64(millimeters_gone) / 80_000.0 * 50.0 * 12.0).round().to_int_clamped()
  var survey = Survey(List.filled_by(100, k => vec2(F32(k), 0.5)))
  survey.record(ice)
  expect survey.speeds(currents).ice == meters_a_year and meters_a_year * fall > 0
}

// A tongue that's 80 meters deep, and thins by 5 in each cell as it nears its tip.
fn tongue(tip: Int) -> Ice {
  var ice = slab(0, 5000, 0)
  for cell in 0..grid.cell_count {
    ice.add_snow(cell, ((tip - cell % grid.columns) * 5000).clamp(0, 80_000))
  }

  ice
}

// In millimeters. A drift is 5 meters deep, and its storm may double that.
type ThinIce = Int where 0 <= it <= 10_000

// Each month has the depths beyond the tip, which go round again if there are too few.
test "thin ice ahead of the glacier changes neither speed, in that month or any later one" (
  months: List<List<ThinIce>>,
) {
  set_time_limit(4m)
  middle = List.filled_by(100, k => vec2(F32(k) + 0.5, 0.5))
  var plain = Survey(middle), drifted = Survey(middle), currents = Currents(), flowed = tongue(80)
  currents.run(edit flowed)
  for month, depths in months {
    tip = max(80 - month, 40)
    var ice = tongue(tip)
    plain.record(ice)
    expected = plain.speeds(currents)
    if not depths.is_empty() {
      for cell in tip..100 { ice.add_snow(cell, depths[cell % depths.size]) }
    }

    drifted.record(ice)
    expect drifted.speeds(currents) == expected and expected.ice > 0
  }
}
