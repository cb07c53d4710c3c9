// The whole world, which moves on a month at a time.
import shading { Vec2 }
import ./chronicle { Chronicle }
import ./cliffs { Cliffs, Crag }
import ./climate
import ./drift
import ./flow { Currents }
import ./grid
import ./ice { Ice }
import ./rubble { Rubble }
import ./spot { Spot }
import ./survey { Speeds, Survey }
import ./terrain { Land }
import ./transport
import ./weather { Weather }

const storm_radius: F32 = 9

// Ground that has been bare this long shows no sign of the ice.
const ancient_years = 200

// A drift looks like the rest of the ice after this many months.
const fresh_months = 72

// `last_iced` is the latest month in which each cell had ice on it, and `last_drifted` is the
// latest in which a drift reached it.
pub type Valley {
  pub readonly lands: List<Land>,
  pub readonly ice: Ice,
  pub readonly currents: Currents,
  pub readonly weather: Weather,
  pub readonly rubble: Rubble,
  pub readonly chronicle: Chronicle = Chronicle(),
  cliffs: Cliffs,
  pub readonly survey: Survey,
  last_iced: List<Int>,
  last_drifted: List<Int>,
  pub readonly month: Int = 0,
}
  claim every method { @continues(old self) }
  // The chronicle has each month's tip, as it was measured then.
  claim @chronicle.tips.size == @month + 1
  claim every method {
    if @month == old @month {
      @chronicle.tips == old @chronicle.tips
        and every ridge in old @chronicle.ridges {
          @chronicle.ridges.has(ridge) == ridge.is_bare(@survey, @ice)
        }
        and every ridge in @chronicle.ridges { (old @chronicle.ridges).has(ridge) }
    } else {
      @chronicle.tips == old @chronicle.tips + [@survey.find_tip(@ice)]
    }
  }
  // No ice has covered a ridge since it was dated: each is bare now, and none is ever dated late or
  // brought back.
  claim every ridge in @chronicle.ridges {
    ridge.tip < @survey.middle.size and ridge.is_bare(@survey, @ice)
  }
  claim every method {
    identical(@survey.middle, old @survey.middle) and every ridge in @chronicle.ridges {
      (old @chronicle.ridges).has(ridge) or ridge.left_in == @month
    }
  }
  // At all times, a boulder is carried if and only if there's ice beneath it.
  claim every boulder in @rubble.boulders {
    (boulder.stage == :carried) == (@ice.surface[boulder.at.cell()] > @ice.bed[boulder.at.cell()])
  }
  // No method, even one that's added later, sets a boulder down where there's still ice.
  claim every method {
    every k, before in old @rubble.boulders {
      cell = @rubble.boulders[k].at.cell()
      if before.stage == :carried and @rubble.boulders[k].stage != :carried {
        @ice.surface[cell] == @ice.bed[cell]
      }
    }
  }
  // Nor does any move a carried boulder onto bare ground that's above the surface that it leaves.
  claim every method {
    every k, before in old @rubble.boulders {
      (left, reached) = (before.at.cell(), @rubble.boulders[k].at.cell())
      if before.stage == :carried and @ice.surface[reached] == @ice.bed[reached] {
        @ice.bed[reached] <= @ice.surface[left]
      }
    }
  }
  // Time that a boulder spends in a rest never counts as travel, and any other time does.
  claim every method {
    every k, before in old @rubble.boulders {
      @rubble.boulders[k].months_traveled(@month) - before.months_traveled(old @month)
        == if before.rest is none { @month - old @month } else { 0 }
    }
  }

// A valley in which no snow has fallen yet.
pub fn Valley.new() -> Valley {
  lands = terrain.lands()
  Valley {
    ice: Ice(lands.map(land => (land.altitude * 1000).to_int_clamped())),
    currents: Currents(),
    weather: Weather(lands),
    rubble: Rubble(),
    cliffs: Cliffs(lands),
    last_iced: List.filled(grid.cell_count, -12 * ancient_years),
    last_drifted: List.filled(grid.cell_count, -fresh_months),
    survey: Survey(terrain.middle()),
    lands,
  }
}

// A valley whose glacier has had time to gather stripes and leave its first ridges.
pub fn Valley.with_history() -> Valley {
  var valley = Valley()

  // One great snowfall fills the valleys, which saves running the first half century.
  for cell in 0..grid.cell_count {
    land = valley.lands[cell]
    meters = min(min(land.altitude - 1700, 3200 - land.altitude) * 0.4, 160) - land.above_floor
    valley.ice.add_snow(cell, (meters * 1000).to_int_clamped(0, 200_000))
  }

  for month in 0..climate.opening_month { valley.pass_month(climate.warmth_in(month)) }
  valley
}

// Starts a storm and lays a drift at each place. It takes them together, since it has to look at
// every boulder afterward.
pub fn Valley.paint_stroke(edit self, places: [Vec2]) {
  claim @is_only_drifted_since(old self)
  claim @has_drift_along(places, old self)

  // The glacier flows as it did, so the readout has to say the same of it.
  claim @speeds() == (old self).speeds()

  for place in places { @weather.paint(place, storm_radius) }
  cells = places.flat_map(place => drift.cells_under(Spot.nearest(place)))
  prove every cell in 0..grid.cell_count {
    cells.has(cell) == any place in places { drift.reaches(Spot.nearest(place), cell) }
  }

  drift.settle(edit @ice, cells)
  for cell in cells { (@last_iced[cell], @last_drifted[cell]) = (@month, @month) }
  @rubble.take_aboard(@ice)
  @chronicle.record_drift(@survey, @ice, @rubble)
}

pub fn Valley.shed_boulder(edit self, crag: Crag) { crag.shed(edit @rubble, @ice, @month) }

pub fn Valley.start_rockfall(edit self, crag: Crag) { @cliffs.start_rockfall(crag, @month) }

pub fn Valley.pass_month(edit self, warmth: F64) {
  claim @is_month_after(old self)

  // Each boulder that wasn't resting goes where this month's ice and currents push it.
  claim every k, before in old @rubble.boulders {
    if before.stage != :resting {
      @rubble.boulders[k].at == before.at.moved(
        transport.push(k, before, @ice, @currents, F32(weather.snow_line(warmth)))
      )
    }
  }

  // The ice flows once, and only by the currents that the boulders and the readout are given.
  claim Currents.run.calls.size == 1 and identical(@currents, (old self).next_currents())
  claim never uses Ice.flow except [Currents.run]

  @month += 1
  @currents.run(edit @ice)
  @weather.pass_month(edit @ice, warmth)
  @survey.record(@ice)
  for cell in 0..grid.cell_count {
    if @ice.depth(cell) > 0 { @last_iced[cell] = @month }
  }

  @cliffs.crumble(edit @rubble, @ice, @month)
  snow_line = F32(weather.snow_line(warmth))
  @rubble.pass_month(
    @ice,
    @month,
    (number, boulder) => transport.push(number, boulder, @ice, @currents, snow_line),
  )

  prove every k, before in old @rubble.boulders {
    if before.stage == :carried {
      not transport.meets_bank(
        before.at,
        transport.push(k, before, @ice, @currents, snow_line),
        @ice,
      )
    }
  }

  @chronicle.record(@survey, @ice, @rubble)
}

// How long a cell has been free of ice, which is how long plants have had to grow there.
pub fn Valley.years_bare(self, cell: grid.Cell) -> F32 {
  min(F32(@month - @last_iced[cell]) / 12, ancient_years)
}

// This is 1.0 where a drift has just settled, and fades to 0.0. It's only for the picture.
pub fn Valley.freshness(self, cell: grid.Cell) -> F32 {
  max(1 - F32(@month - @last_drifted[cell]) / fresh_months, 0)
}

// The steps of unbroken ice along the middle. A drift can add to them between two months.
pub fn Valley.tip_now(self) -> Int { @survey.find_tip(@ice) }

pub fn Valley.speeds(self) -> Speeds { @survey.speeds(@currents) }

// ## What the claims mean

// No boulder has disappeared, and the ice's accounts have run on unbroken.
pub spec fn Valley.continues(self, earlier: Valley) -> Bool {
  @ice.continues(earlier.ice) and @rubble.continues(earlier.rubble)
}

// After a month, a boulder is carried if and only if there's now ice beneath it, so none has been
// set down anywhere else. None has jumped, and one that was resting hasn't moved.
pub spec fn Valley.is_month_after(self, earlier: Valley) -> Bool {
  @month == earlier.month + 1
    and @continues(earlier)
    and (every boulder in @rubble.boulders {
      (boulder.stage == :carried) == (@ice.surface[boulder.at.cell()] > @ice.bed[boulder.at.cell()])
    })
    and every k, before in earlier.rubble.boulders {
      rubble.records_its_move(before, @rubble.boulders[k])
        and rubble.records_its_rests(before, @rubble.boulders[k], @month)
        and (before.stage != :resting or @rubble.boulders[k].at == before.at)
    }
}

// The currents that a month's flow would leave. It works on copies, since a claim can't edit.
fn Valley.next_currents(self) -> Currents {
  var ice = copy @ice, currents = @currents
  currents.run(edit ice)
  currents
}

// Each cell within 120 meters of any of the places has been topped up to 5 meters, and no other has
// changed.
pub spec fn Valley.has_drift_along(self, places: [Vec2], earlier: Valley) -> Bool {
  every cell in 0..grid.cell_count {
    is_reached = any place in places { drift.reaches(Spot.nearest(place), cell) }
    before = earlier.ice.depth(cell)
    @ice.depth(cell) == if is_reached { max(before, 5 * 1000) } else { before }
  }
}

// Snow takes no ice away, tops no cell up past 5 meters, and moves no boulder.
pub spec fn Valley.is_only_drifted_since(self, earlier: Valley) -> Bool {
  @month == earlier.month
    and @ice.melted == earlier.ice.melted
    and @rubble.is_unmoved_since(earlier.rubble)
    and every cell in 0..grid.cell_count {
      earlier.ice.depth(cell) <= @ice.depth(cell) <= max(earlier.ice.depth(cell), 5 * 1000)
    }
}

// Any other touch may add boulders, but leaves the ice and the earlier boulders just as they were.
pub spec fn Valley.is_undisturbed_since(self, earlier: Valley) -> Bool {
  @month == earlier.month
    and @ice == earlier.ice
    and earlier.rubble.boulders.is_prefix_of(@rubble.boulders)
}
