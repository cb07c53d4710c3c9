// The figures that the page shows.
import ./survey { Speeds }
import ./valley { Valley }

// This many millimeters of ice over one cell make a million cubic meters.
const millimeters_per_unit = 400_000

// `fallen`, `melted` and `ice` are in millions of cubic meters.
pub data Report {
  year: Int,
  speeds: Speeds,
  fallen: Int,
  melted: Int,
  ice: Int,
  boulders: Int,
  riding: Int,
  grounded: Int,
}

// The ice is the difference of the two rounded figures, so that the sum on the page adds up.
pub fn Report.of(valley: Valley) -> Report {
  spec liters = (valley.ice.surface.sum() - valley.ice.bed.sum()) * 50 * 50

  // Both sums add up, and the ice is within a million cubic meters of what's really on the map.
  claim result.fallen - result.melted == result.ice
  claim (result.ice * 1_000_000_000 - liters).abs() < 1_000_000_000
  claim result.riding + result.grounded == result.boulders == valley.rubble.boulders.size
  claim result.riding == valley.rubble.boulders.count(boulder => boulder.stage == :carried)

  (fallen, melted) =
    (valley.ice.fallen / millimeters_per_unit, valley.ice.melted / millimeters_per_unit)
  boulders = valley.rubble.boulders
  Report {
    year: valley.month / 12,
    speeds: valley.speeds(),
    fallen,
    melted,
    ice: fallen - melted,
    boulders: boulders.size,
    riding: boulders.count(boulder => boulder.stage == :carried),
    grounded: boulders.count(boulder => boulder.stage != :carried),
  }
}

test "the page opens on a glacier that's shrinking and still flowing forward" {
  set_time_limit(2m)
  valley = Valley.with_history()
  report = Report.of(valley)
  expect report.speeds.front < -20 and report.speeds.ice > 40

  cubic_meters = F64(valley.ice.volume()) / 1000.0 * 50.0 * 50.0
  expect (F64(report.ice) - cubic_meters / 1e6).abs() <= 1.0
}
