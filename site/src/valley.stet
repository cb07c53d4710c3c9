// The whole world, which moves on a month at a time.
import shading { Vec2 }
import ./chronicle { Chronicle }
import ./cliffs { Cliffs, Crag }
import ./climate
import ./drift
import ./flow { Currents, moves_only_toward_lower_surface }
import ./grid
import ./ice { Ice, equals_what_fell_minus_what_melted }
import ./rubble { Rubble, is_set_down_only_where_ice_is_gone, no_boulder_disappears }
import ./spot { Spot }
import ./survey { Speeds, Survey }
import ./terrain { Land }
import ./transport
import ./weather { Weather }

const storm_radius: F32 = 9

// Ground that has been bare this long shows no sign of the ice.
const ancient_years = 200

// A drift looks like the rest of the ice after this many months.
const fresh_months = 72

// `last_iced` is the latest month in which each cell had ice on it, and `last_drifted` is the
// latest in which a drift reached it.
pub type Valley {
  pub readonly lands: List<Land>,
  pub readonly ice: Ice,
  pub readonly currents: Currents,
  pub readonly weather: Weather,
  pub readonly rubble: Rubble,
  pub readonly chronicle: Chronicle = Chronicle(),
  cliffs: Cliffs,
  pub readonly survey: Survey,
  last_iced: List<Int>,
  last_drifted: List<Int>,
  pub readonly month: Int = 0,
}
  // SPEC.md's four rules. Every method has to keep them, even one that's added later.
  claim equals_what_fell_minus_what_melted(@ice)
  claim every method { no_boulder_disappears(old @rubble, @rubble) }
  claim every method {
    if @month != old @month { moves_only_toward_lower_surface(old @ice, @currents) }
  }
  claim every method {
    is_set_down_only_where_ice_is_gone(old @rubble, @rubble, @ice)
  }
  // The other rules of the ice and the boulders.
  claim every method { @ice.continues(old @ice) }
  claim @rubble.is_carried_just_when_on(@ice)
  claim every method { @rubble.is_never_lifted_onto_bare_ground(old @rubble, @ice) }
  claim every method {
    @rubble.never_counts_rest_as_travel(@month, old @rubble, old @month)
  }
  // The middle never moves, and the chronicle has each month's tip, as it was measured then.
  claim every method { identical(@survey.middle, old @survey.middle) }
  claim @chronicle.tips.size == @month + 1
  claim every method {
    if @month == old @month {
      @chronicle.tips == old @chronicle.tips
    } else {
      @chronicle.tips == old @chronicle.tips + [@survey.find_tip(@ice)]
    }
  }
  // A ridge stands from the month that the tip leaves it, just until ice covers it.
  claim @chronicle.has_only_bare_ridges(@survey, @ice)
  claim every method { @chronicle.keeps_bare_ridges(old @chronicle, @survey, @ice) }
  claim every method {
    @chronicle.dates_no_ridge_late(@month, old @chronicle, old @month)
  }

// A valley in which no snow has fallen yet.
pub fn Valley.new() -> Valley {
  lands = terrain.lands()
  Valley {
    ice: Ice(lands.map(land => (land.altitude * 1000).to_int_clamped())),
    currents: Currents(),
    weather: Weather(lands),
    rubble: Rubble(),
    cliffs: Cliffs(lands),
    last_iced: List.filled(grid.cell_count, -12 * ancient_years),
    last_drifted: List.filled(grid.cell_count, -fresh_months),
    survey: Survey(terrain.middle()),
    lands,
  }
}

// A valley whose glacier has had time to gather stripes and leave its first ridges.
pub fn Valley.with_history() -> Valley {
  var valley = Valley()

  // One great snowfall fills the valleys, which saves running the first half century.
  for cell in 0..grid.cell_count {
    land = valley.lands[cell]
    meters = min(min(land.altitude - 1700, 3200 - land.altitude) * 0.4, 160) - land.above_floor
    valley.ice.add_snow(cell, (meters * 1000).to_int_clamped(0, 200_000))
  }

  for month in 0..climate.opening_month { valley.pass_month(climate.warmth_in(month)) }
  valley
}

// Starts a storm and lays a drift at each place. It takes them together, since it has to look at
// every boulder afterward.
pub fn Valley.paint_stroke(edit self, places: [Vec2]) {
  claim @is_only_drifted_since(old self)
  claim @has_drift_along(places, old self)

  // The glacier flows as it did, so the readout has to say the same of it.
  claim @speeds() == (old self).speeds()

  for place in places { @weather.paint(place, storm_radius) }
  cells = places.flat_map(place => drift.cells_under(Spot.nearest(place)))
  prove every cell in 0..grid.cell_count {
    cells.has(cell) == any place in places { drift.reaches(Spot.nearest(place), cell) }
  }

  drift.settle(edit @ice, cells)
  for cell in cells { (@last_iced[cell], @last_drifted[cell]) = (@month, @month) }
  @rubble.take_aboard(@ice)
  @chronicle.record_drift(@survey, @ice, @rubble)
}

pub fn Valley.shed_boulder(edit self, crag: Crag) { crag.shed(edit @rubble, @ice, @month) }

pub fn Valley.start_rockfall(edit self, crag: Crag) { @cliffs.start_rockfall(crag, @month) }

pub fn Valley.pass_month(edit self, warmth: F64) {
  claim @is_month_after(old self)

  // Each boulder that wasn't resting goes where this month's ice and currents push it.
  claim every k, before in old @rubble.boulders {
    if before.stage != :resting {
      @rubble.boulders[k].at == before.at.moved(
        transport.push(k, before, @ice, @currents, F32(weather.snow_line(warmth)))
      )
    }
  }

  // The ice flows once, and only by the currents that the boulders and the readout are given.
  claim Currents.run.calls.size == 1 and identical(@currents, (old self).next_currents())
  claim never uses Ice.flow except [Currents.run]

  @month += 1
  @currents.run(edit @ice)
  @weather.pass_month(edit @ice, warmth)
  @survey.record(@ice)
  for cell in 0..grid.cell_count {
    if @ice.depth(cell) > 0 { @last_iced[cell] = @month }
  }

  @cliffs.crumble(edit @rubble, @ice, @month)
  snow_line = F32(weather.snow_line(warmth))
  @rubble.pass_month(
    @ice,
    @month,
    (number, boulder) => transport.push(number, boulder, @ice, @currents, snow_line),
  )

  prove every k, before in old @rubble.boulders {
    if before.stage == :carried {
      not transport.meets_bank(
        before.at,
        transport.push(k, before, @ice, @currents, snow_line),
        @ice,
      )
    }
  }

  @chronicle.record(@survey, @ice, @rubble)
}

// How long a cell has been free of ice, which is how long plants have had to grow there.
pub fn Valley.years_bare(self, cell: grid.Cell) -> F32 {
  min(F32(@month - @last_iced[cell]) / 12, ancient_years)
}

// This is 1.0 where a drift has just settled, and fades to 0.0. It's only for the picture.
pub fn Valley.freshness(self, cell: grid.Cell) -> F32 {
  max(1 - F32(@month - @last_drifted[cell]) / fresh_months, 0)
}

// The steps of unbroken ice along the middle. A drift can add to them between two months.
pub fn Valley.tip_now(self) -> Int { @survey.find_tip(@ice) }

pub fn Valley.speeds(self) -> Speeds { @survey.speeds(@currents) }

// ## What the claims mean

// No boulder has disappeared, and the ice's accounts have run on unbroken.
pub spec fn Valley.continues(self, earlier: Valley) -> Bool {
  @ice.continues(earlier.ice) and no_boulder_disappears(earlier.rubble, @rubble)
}

// After a month, a boulder is carried if and only if there's now ice beneath it, so none has been
// set down anywhere else. None has jumped, and one that was resting hasn't moved.
pub spec fn Valley.is_month_after(self, earlier: Valley) -> Bool {
  @month == earlier.month + 1
    and @continues(earlier)
    and @rubble.is_carried_just_when_on(@ice)
    and every k, before in earlier.rubble.boulders {
      rubble.records_its_move(before, @rubble.boulders[k])
        and rubble.records_its_rests(before, @rubble.boulders[k], @month)
        and (before.stage != :resting or @rubble.boulders[k].at == before.at)
    }
}

// The currents that a month's flow would leave. It works on copies, since a claim can't edit.
fn Valley.next_currents(self) -> Currents {
  var ice = copy @ice, currents = @currents
  currents.run(edit ice)
  currents
}

// Each cell within 120 meters of any of the places has been topped up to 5 meters, and no other has
// changed.
pub spec fn Valley.has_drift_along(self, places: [Vec2], earlier: Valley) -> Bool {
  every cell in 0..grid.cell_count {
    is_reached = any place in places { drift.reaches(Spot.nearest(place), cell) }
    before = earlier.ice.depth(cell)
    @ice.depth(cell) == if is_reached { max(before, 5 * 1000) } else { before }
  }
}

// Snow takes no ice away, tops no cell up past 5 meters, and moves no boulder.
pub spec fn Valley.is_only_drifted_since(self, earlier: Valley) -> Bool {
  @month == earlier.month
    and @ice.melted == earlier.ice.melted
    and @rubble.is_unmoved_since(earlier.rubble)
    and every cell in 0..grid.cell_count {
      earlier.ice.depth(cell) <= @ice.depth(cell) <= max(earlier.ice.depth(cell), 5 * 1000)
    }
}

// Any other touch may add boulders, but leaves the ice and the earlier boulders just as they were.
pub spec fn Valley.is_undisturbed_since(self, earlier: Valley) -> Bool {
  @month == earlier.month
    and @ice == earlier.ice
    and earlier.rubble.boulders.is_prefix_of(@rubble.boulders)
}
