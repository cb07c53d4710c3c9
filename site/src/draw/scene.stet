// Draws the valley. All that's kept here is on the GPU, and can be made again from the Valley.
import browser
import graphics as g
import shading { Rgb, Vec2, black }
import ../valley { Valley }
import ../viewport { Lens }
import ./ground
import ./light
import ./relief { Relief }

// What a frame depends on, apart from the valley itself.
pub data Shot { lens: Lens, seconds: F32, snow_line: F32 }

pub type Scene { relief: Relief }

pub fn Scene.new(valley: Valley, canvas: HTMLCanvasElement) -> Scene {
  // The relief is finer than the screen, so that it stays sharp for some way into a zoom.
  detail = (Int(max(canvas.width, canvas.height)) / 90).clamp(4, 16)
  Scene { relief: Relief(valley.lands, detail) }
}

pub fn Scene.draw(self, canvas: HTMLCanvasElement, shot: Shot) {
  g.Frame.new(canvas).render_to_screen(black, (edit pass) => {
    pass.camera = shot.lens.camera
    pass.fill(pixel => @land_color(shot.lens.place_of(pixel.position_2d()), shot))
  })
}

fn Scene.land_color(self, place: Vec2, shot: Shot) -> Rgb {
  rock = @relief.at(place)
  wetness = ground.wetness(rock)
  color = ground.soil(place, rock)
    .mix(ground.water(place, rock, shot.seconds), wetness)
    .mix(ground.snow, ground.dusting(rock, shot.snow_line))
  color * light.on_slope(rock.slope * (1 - wetness), rock.sun(0))
}
