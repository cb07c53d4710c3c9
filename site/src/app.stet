// The page: it finds a GPU, and draws the valley on each frame.
import browser
import gpu
import graphics
import ./draw/scene { Scene, Shot }
import ./valley { Valley }
import ./viewport { Viewport }
import ./weather

var screen: HTMLCanvasElement? = none
var has_gpu: Bool? = none

// A browser may take its GPU away, as after a long sleep, and then have none for a while.
task find_gpu {
  loop {
    @has_gpu = await gpu.start()
    if @has_gpu == true {
      await gpu.lost()
      @has_gpu = none
    }

    await sleep(2s)
  }
}

task play {
  run while @has_gpu == true and @screen is some(canvas)

  graphics.resize_to_display(canvas)
  scene = Scene(Valley(), canvas)
  loop {
    now = await Window.next_frame()
    graphics.resize_to_display(canvas)
    viewport = Viewport { width: F64(canvas.client_width), height: F64(canvas.client_height) }
    scene.draw(canvas, Shot {
      lens: viewport.lens(),
      seconds: F32(now / 1000.0),
      snow_line: F32(weather.snow_line(0.0)),
    })
  }
}

view Page() {
  <main>
    <canvas
      role="img"
      aria-label="A map of a glacier's valley."
      on.mount={@screen = element}
    ></canvas>
    if @has_gpu == false { <p>"This page needs WebGPU."</p> }
  </main>
}
