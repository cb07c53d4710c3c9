// Runs the valley by the page's clock, and draws it.
import browser
import graphics
import ./climate
import ./draw/scene { Scene, Shot }
import ./engine { Engine }
import ./viewport { Viewport }
import ./weather

const months_a_second = 24.0

// `unspent` is the part of a month that has passed on the screen, but not yet in the valley.
pub unique type Exhibit { valley: Engine, unspent: F64 = 0.0, seconds: F64 = 0.0 }

pub fn Exhibit.new() -> Exhibit { Exhibit { valley: engine.start() } }

pub fn Exhibit.advance(edit self, seconds: F64) {
  @seconds += seconds
  @unspent += seconds * months_a_second
  while @unspent >= 1.0 {
    warmth = climate.warmth_in(engine.month(@valley))
    engine.pass_month(edit @valley, warmth)
    @unspent -= 1.0
  }
}

pub fn Exhibit.new_scene(self, canvas: HTMLCanvasElement) -> Scene {
  graphics.resize_to_display(canvas)
  Scene(@valley, canvas)
}

pub fn Exhibit.draw(self, edit picture: Scene, canvas: HTMLCanvasElement) {
  graphics.resize_to_display(canvas)
  picture.follow(@valley, @unspent)
  picture.draw(canvas, Shot {
    lens: Viewport { width: F64(canvas.client_width), height: F64(canvas.client_height) }.lens(),
    seconds: F32(@seconds),
    snow_line: F32(weather.snow_line(climate.warmth_in(engine.month(@valley)))),
  })
}
