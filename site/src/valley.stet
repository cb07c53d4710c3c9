// The whole world, which moves on a month at a time.
import shading { Vec2 }
import ./cliffs { Cliffs, Crag }
import ./climate
import ./flow { Currents }
import ./grid
import ./ice { Ice }
import ./rubble { Rubble }
import ./survey { Speeds, Survey }
import ./terrain { Land }
import ./transport
import ./weather { Weather }

const storm_radius: F32 = 9

// Ground that has been bare this long shows no sign of the ice.
const ancient_years = 200

// `last_iced` is the latest month in which each cell had ice on it.
pub type Valley {
  pub readonly lands: List<Land>,
  pub readonly ice: Ice,
  pub readonly currents: Currents,
  pub readonly weather: Weather,
  pub readonly rubble: Rubble,
  cliffs: Cliffs,
  survey: Survey,
  last_iced: List<Int>,
  pub readonly month: Int = 0,
}

// A valley in which no snow has fallen yet.
pub fn Valley.new() -> Valley {
  lands = terrain.lands()
  Valley {
    ice: Ice(lands.map(land => (land.altitude * 1000).to_int_clamped())),
    currents: Currents(),
    weather: Weather(lands),
    rubble: Rubble(),
    cliffs: Cliffs(lands),
    last_iced: List.filled(grid.cell_count, -12 * ancient_years),
    survey: Survey(terrain.center_line()),
    lands,
  }
}

// A valley whose glacier has had time to gather stripes and leave its first ridges.
pub fn Valley.with_history() -> Valley {
  var valley = Valley()

  // One great snowfall fills the valleys, which saves running the first half century.
  for cell in 0..grid.cell_count {
    land = valley.lands[cell]
    meters = min(min(land.altitude - 1700, 3200 - land.altitude) * 0.4, 160) - land.above_floor
    valley.ice.add_snow(cell, (meters * 1000).to_int_clamped(0, 200_000))
  }

  for month in 0..climate.opening_month { valley.pass_month(climate.warmth_in(month)) }
  valley
}

pub fn Valley.paint_snow(edit self, place: Vec2) { @weather.paint(place, storm_radius) }

pub fn Valley.tip_boulder(edit self, crag: Crag) { crag.shed(edit @rubble, @month) }

pub fn Valley.start_rockfall(edit self, crag: Crag) { @cliffs.start_rockfall(crag, @month) }

pub fn Valley.pass_month(edit self, warmth: F64) {
  @month += 1
  @currents.run(edit @ice)
  @weather.pass_month(edit @ice, warmth)
  @survey.record(@ice)
  for cell in 0..grid.cell_count {
    if @ice.depth(cell) > 0 { @last_iced[cell] = @month }
  }

  @cliffs.crumble(edit @rubble, @month)
  snow_line = F32(weather.snow_line(warmth))
  @rubble.pass_month(
    @ice,
    @month,
    (number, boulder) => transport.push(number, boulder, @ice, @currents, snow_line),
  )
}

// How long a cell has been free of ice, which is how long plants have had to grow there.
pub fn Valley.years_bare(self, cell: grid.Cell) -> F32 {
  min(F32(@month - @last_iced[cell]) / 12, ancient_years)
}

pub fn Valley.speeds(self) -> Speeds { @survey.speeds(@ice, @currents) }
