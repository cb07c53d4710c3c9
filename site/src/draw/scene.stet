// Draws the valley. All that's kept here is on the GPU, and can be made again from the valley.
import browser
import graphics as g
import shading { Rgb, Vec2, black, rgb, smoothstep }
import ../contour { Segment }
import ../engine { Engine }
import ../journey { Journey }
import ../viewport { Lens }
import ./crevasses { Crevasses }
import ./fields { Body, Fields }
import ./forest
import ./glacier { Markings }
import ./ground
import ./light
import ./relief { Bedrock, Relief }
import ./route
import ./snow_line
import ./snowfall { Flakes }
import ./stones { Stones }

// What a frame depends on, apart from the valley itself. `route_seconds` is the time since a
// boulder was touched.
pub data Shot { lens: Lens, seconds: F32, route_seconds: F32, snow_line: F32 }

// `changes` is the valley's count when it was last read, and `time` is in months. `unspent` is
// kept apart from that, since their sum can round up to the next month.
pub type Scene {
  relief: Relief,
  fields: Fields,
  markings: Markings,
  crevasses: Crevasses,
  stones: Stones,
  flakes: Flakes,
  changes: Int,
  time: F64,
  unspent: F32 = 0,
}

pub fn Scene.new(source: Engine, canvas: HTMLCanvasElement) -> Scene {
  // The relief is finer than the screen, so that it stays sharp for some way into a zoom.
  relief = Relief(engine.lands(source), (Int(max(canvas.width, canvas.height)) / 110).clamp(4, 16))
  fields = Fields()
  fields.update(engine.cells(source))
  markings = Markings(fields, relief)
  crevasses = Crevasses(fields)
  Scene {
    relief,
    fields,
    markings,
    crevasses,
    flakes: Flakes(),
    stones: Stones(engine.boulders(source)),
    changes: engine.changes(source),
    time: F64(engine.month(source)),
  }
}

// Catches up with the valley. `unspent` is the part of the next month that's under way.
pub fn Scene.follow(edit self, source: Engine, unspent: F64) {
  changes = engine.changes(source)
  if changes != @changes {
    @fields.update(engine.cells(source))
    @stones.update(engine.boulders(source))
  }

  time = F64(engine.month(source)) + unspent
  if time > @time {
    @markings.ride_currents(@fields, @relief, F32(time - @time))
    @crevasses.ride_currents(@fields, F32(time - @time))
  }

  (@changes, @time, @unspent) = (changes, time, F32(unspent))
  @stones.spread_grit(@unspent)
}

pub fn Scene.draw(
  self,
  canvas: HTMLCanvasElement,
  chosen: Journey?,
  dashed: [Segment],
  shot: Shot,
) {
  g.Frame.new(canvas).render_to_screen(black, (edit pass) => {
    pass.camera = shot.lens.camera
    pass.fill(pixel => @color_at(shot.lens.place_of(pixel.position_2d()), shot))
    @crevasses.draw(edit pass, @fields, shot.lens)
    @stones.draw(edit pass, shot.lens, @unspent)
    snow_line.draw(edit pass, dashed, @fields, shot.lens)
    @flakes.draw(edit pass, @fields, shot.lens, shot.seconds)
    if chosen is some(journey) {
      route.draw(edit pass, journey, shot.lens, @unspent, shot.route_seconds)
    }
  })
}

fn Scene.color_at(self, place: Vec2, shot: Shot) -> Rgb {
  (rock, body) = (@relief.at(place), @fields.body_at(place))

  // Thin ice fills the gullies first, which frays its edge on a mountainside.
  presence = body.presence * (1 + rock.hollow.clamp(-0.5, 1) * 1.6)
  blur = shot.lens.cells_per_pixel * 0.6
  ice = smoothstep(0.5 - blur, 0.5 + blur, presence)
  var color = black
  if ice < 1 { color += @land_color(place, rock, shot) * (1 - ice) }
  if ice > 0 { color += @ice_color(place, rock, body, shot) * ice }

  // A drift is only fresh while the storm that came with it lasts.
  storm = @fields.storm_at(place)
  if storm <= 0 { return color }
  clouded = snowfall.under_cloud(color, place, storm, shot.seconds)
  snowfall.with_drift(clouded, @fields.drift_at(place), rock, blur)
}

fn Scene.land_color(self, place: Vec2, rock: Bedrock, shot: Shot) -> Rgb {
  (wetness, debris) = (ground.wetness(rock), @stones.debris_at(place))
  years_bare = @fields.years_bare_at(place)
  soil = ground.soil(place, rock, years_bare)
  color = forest.over(
    soil,
    place,
    forest.density(rock, years_bare),
    shot.lens.cells_per_pixel * 0.6,
  )
    .mix(debris.color.mix(ground.gravel, 0.15), smoothstep(2, 7, debris.amount))
    .mix(ground.water(place, rock, shot.seconds), wetness)
    .mix(ground.snow, ground.dusting(rock, shot.snow_line))
  ice_shadow = smoothstep(2, 14, @fields.body_at(place + light.sunward * 0.9).depth)
  color * light.on_slope(
    (rock.slope + @stones.ridge_slope(place)) * (1 - wetness),
    rock.sun(0) * (1 - ice_shadow * 0.8),
  )
}

fn Scene.ice_color(self, place: Vec2, rock: Bedrock, body: Body, shot: Shot) -> Rgb {
  debris = @stones.debris_at(place)
  color = @markings.color_at(place, body, rock.altitude + body.depth - shot.snow_line)
    .mix(debris.color, smoothstep(0.05, 1.5, debris.amount) * 0.85)

  // Thin ice takes the shape of the rock. Light scatters inside ice, so its shadows are pale.
  slope =
    rock.slope.mix(body.slope * 1.3, smoothstep(-6, 14, body.depth)) + @stones.ridge_slope(place)
  color * (light.on_slope(slope, rock.sun(body.depth)) * 0.8 + rgb(0.28, 0.31, 0.29))
}
