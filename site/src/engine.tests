import shading { vec2 }
import ./cliffs { Crag }
import ./climate
import ./fixtures { at, pass_until, stroke }
import ./rubble { Rock }
import ./weather

fn apply_all(edit engine: Engine, touches: [Touch], unspent: F32 = 0) {
  for touch in touches { apply(edit engine, touch, unspent) }
}

fn tip_advance_of(edit engine: Engine, number: Int) -> Int? {
  engine.hand.choose_boulder(number)
  chosen_journey(engine)?.tip_advance
}

// The kilometers, the years of travel and the years at rest that a boulder's story gives. A story
// counts from 1.
fn story_of(edit engine: Engine, shown_number: Int) -> (Text, Int, Int) {
  engine.hand.choose_boulder(shown_number - 1)
  trip = chosen_journey(engine) else panic("one was just chosen")
  expect trip.stage == :resting
  (trip.kilometers.to_fixed(1), trip.years_traveled, trip.years_in_present_rest)
}

test "what's handed over to be drawn is the valley's own ice and boulders" {
  var engine = Engine { valley: Valley() }
  engine.valley.paint_stroke([vec2(20, 56)])
  engine.valley.shed_boulder(Crag { place: vec2(22, 53), rock: :basalt })
  for _ in 0..36 { pass_month(edit engine, 0.0) }

  before = engine.valley.rubble.boulders.map(boulder => boulder.at.place())
  pass_month(edit engine, 0.0)
  drawn = boulders(engine)
  for number, from in before {
    to = engine.valley.rubble.boulders[number].at.place()
    four = drawn.places_and_motions[number * 4..]
    expect vec2(four[0], four[1]) == to and (vec2(four[2], four[3]) - (to - from)).length() < 0.0001
  }

  expect Rock.all[drawn.rocks[0]] == :basalt and drawn.places_and_motions[2] > 0.01

  (map, ice) = (cells(engine), engine.valley.ice)
  (icy, bare) = (grid.cell_at(vec2(20, 56)), grid.cell_at(vec2(180, 60)))
  expect ice.depth(icy) > 10_000 and (map.depth[icy] * 1000 - F32(ice.depth(icy))).abs() < 1
  expect (map.surface[icy] - map.depth[icy] - lands(engine)[icy].altitude).abs() < 0.01
  expect vec2(map.east[icy], map.south[icy]) == engine.valley.currents.at(vec2(20.5, 56.5))
  expect (map.years_bare[icy], map.years_bare[bare]) == (0, 200)
  expect 0.4 < map.freshness[icy] < 0.6 and map.freshness[bare] == 0
  expect map.storm[icy] > 0.8 and map.storm[bare] == 0 and map.depth[bare] == 0
}

test "a touch chooses the boulder under it, until its route is hidden" {
  var engine = Engine { valley: Valley() }
  for k, rock in Rock.all {
    engine.valley.shed_boulder(Crag { place: vec2(150 + F32(k) * 4, 60), rock })
  }

  expect chosen_journey(engine) is none

  for k, rock in Rock.all {
    place = vec2(150 + F32(k) * 4, 60)
    apply_all(edit engine, stroke(:rubble, [place]))
    expect chosen_journey(engine)?.number == k and chosen_journey(engine)?.rock == rock
  }

  forget_boulder(edit engine)
  expect chosen_journey(engine) is none and figures(engine).boulders == Rock.all.size
}

// As a month begins, a boulder is drawn at the start of its latest move. A zoomed-in touch reaches
// 0.6 cells.
test "a touch on a fast boulder chooses it, and tips no rubble" {
  var engine = Engine { valley: Valley() }
  engine.valley.shed_boulder(Crag { place: vec2(54, 80), rock: :basalt })
  for _ in 0..2 { pass_month(edit engine, 4.0) }

  (boulder, count) = (engine.valley.rubble.boulders[0], figures(engine).boulders)
  expect boulder.motion.cells().length() > 0.65
  drawn = boulder.at.place() - boulder.motion.cells()
  apply_all(edit engine, stroke(:rubble, [drawn], reach: 0.6))
  expect chosen_journey(engine)?.number == 0 and figures(engine).boulders == count
}

test "a touch on any boulder chooses it or one that's drawn over it, at any time in the month" {
  set_time_limit(2m)
  var engine = start()
  four = boulders(engine).places_and_motions
  for unspent in [F32(0), 0.4, 0.95] {
    drawn = List.filled_by(four.size / 4, k => {
      (place, motion) = (vec2(four[k * 4], four[k * 4 + 1]), vec2(four[k * 4 + 2], four[k * 4 + 3]))
      (place - motion).mix(place, unspent)
    })

    for number, place in drawn {
      forget_boulder(edit engine)
      apply_all(edit engine, stroke(:rubble, [place], reach: 0.6), unspent: unspent)
      expect chosen_journey(engine) is some(shown)
        and shown.number >= number
        and (drawn[shown.number] - place).length() < 0.8
        and shown.number == choosing.on_top(engine.valley.rubble, place, unspent)
    }
  }
}

test "a boulder's story compares the tip now with the month when it fell" {
  set_time_limit(4m)
  var engine = start()
  for (year, fell, meters) in [(140, 90, -850), (150, 140, 0), (306, 230, 3550)] {
    pass_until(edit engine.valley, year)
    number = engine.valley.rubble.boulders.find_where(boulder => boulder.fell_in / 12 == fell)
      else panic("some fall every year")
    expect tip_advance_of(edit engine, number) == meters
  }
}

test "a drift that joins the tip moves it at once, for its sign and for each boulder's story" {
  set_time_limit(2m)
  var engine = start()
  (middle, first) = (copy engine.valley.survey.middle, boulder_count(engine))
  crag = Crag { place: vec2(187, 38), rock: :quartz }

  // The ice ends with step 164, and a drift on a step covers two more each way.
  for step in [165, 169] {
    engine.valley.shed_boulder(crag)
    engine.valley.paint_stroke([middle[step]])
    expect landmarks(engine, 2400.0)[0] == Landmark { topic: :tip, place: middle[step + 2] }
  }

  engine.valley.shed_boulder(crag)
  expect [0, 1, 2].map(k => tip_advance_of(edit engine, first + k)) == [350, 200, 0]

  // The drifts last out the next month.
  pass_month(edit engine, 0.0)
  expect [0, 1, 2].map(k => tip_advance_of(edit engine, first + k)) == [350, 200, 0]

  // A drift takes the tip to the map's edge, but not the glacier's own front.
  engine.valley.paint_stroke(middle[170..])
  expect engine.valley.tip_now() == middle.size and not figures(engine).speeds.is_at_edge
  expect landmarks(engine, 2400.0).map(mark => mark.topic) == [:snow_line, :stripe]
}

test "the snow line passes through its sign's dot, all through a cycle of climate" {
  set_time_limit(4m)
  var engine = start()
  for year in 102..352 by 4 {
    pass_until(edit engine.valley, year)
    altitude = weather.snow_line(climate.warmth_in(month(engine)))
    dot = landmarks(engine, altitude).first_where(mark => mark.topic == :snow_line)?.place
      else panic("the ice always crosses it on Auto")
    line = snow_line(engine, altitude, dot)

    // That's under two pixels at the closest zoom.
    expect line.any(
      segment => List
        .filled_by(101, k => segment.from.mix(segment.to, F32(k) / 100))
        .any(place => (place - dot).length() < 0.05)
    )
    expect line.all(
      segment => (contour.altitude_at(engine.valley.ice, segment.from) / 1000.0 - altitude).abs()
        < 10.0
    )
  }
}

test "the snow line is drawn on painted ice, though the middle has none for a sign" {
  var engine = Engine { valley: Valley() }
  peak = vec2(87.5, 66.5)
  altitude = F64(lands(engine)[grid.cell_at(peak)].altitude)
  expect snow_line(engine, altitude, none) == []
  engine.valley.paint_stroke([peak])
  line = snow_line(engine, altitude, none)
  expect line.size > 3 and line.all(segment => (segment.from - peak).length() < 4)
}

test "snow that nudges a boulder in its ridge doesn't turn its years at rest into travel" {
  set_time_limit(2m)
  var engine = start()
  expect story_of(edit engine, 221) == ("6.7", 48, 45)

  before = engine.valley.rubble.boulders[220].at.place()
  apply_all(edit engine, stroke(:snow, [at(9300, 3150), at(8950, 3150)]))
  pass_until(edit engine.valley, 104)
  expect 2 < (engine.valley.rubble.boulders[220].at.place() - before).length() * 50 < 10
  expect story_of(edit engine, 221) == ("6.7", 48, 47)
}

test "a story leaves out the years that a boulder lay waiting for the ice to come back" {
  set_time_limit(4m)
  var engine = start()
  expect story_of(edit engine, 689) == ("6.2", 44, 18)

  // It has traveled for 46 years and 11 months.
  pass_until(edit engine.valley, 352)
  expect story_of(edit engine, 689) == ("6.4", 46, 51)
  expect story_of(edit engine, 1) == ("6.3", 42, 309)
}

test "a line of snow from the tip leaves the glacier shrinking, and its ice flowing forward" {
  set_time_limit(2m)
  var engine = start()
  before = figures(engine).speeds
  expect (before.ice - 132).abs() <= 10 and (before.front + 51).abs() <= 10

  apply_all(edit engine, stroke(:snow, [at(8150, 2850), at(8900, 2875)]))
  expect landmarks(engine, 2400.0)[0].place.x > at(8900, 2875).x
  expect figures(engine).speeds == before
  for _ in 0..6 {
    pass_month(edit engine, climate.warmth_in(month(engine)))
    expect figures(engine).speeds.ice > 100 and figures(engine).speeds.trend() == :shrinking
  }
}
