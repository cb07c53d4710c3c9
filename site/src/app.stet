// The page: it finds a GPU, and draws the valley on each frame.
import browser
import gpu
import graphics
import ./draw/scene { Scene, Shot }
import ./exhibit
import ./viewport { Viewport }
import ./weather

var screen: HTMLCanvasElement? = none
var has_gpu: Bool? = none

// A browser may take its GPU away, as after a long sleep, and then have none for a while.
task find_gpu {
  loop {
    @has_gpu = await gpu.start()
    if @has_gpu == true {
      await gpu.lost()
      @has_gpu = none
    }

    await sleep(2s)
  }
}

task play {
  run while @has_gpu == true and @screen is some(canvas)

  graphics.resize_to_display(canvas)
  var scene = Scene(exhibit.valley, canvas), last_frame = await Window.next_frame()
  loop {
    now = await Window.next_frame()

    // A hidden tab gets no frames, so the gap is limited.
    exhibit.advance(min(now - last_frame, 100.0) / 1000.0)
    last_frame = now
    graphics.resize_to_display(canvas)
    viewport = Viewport { width: F64(canvas.client_width), height: F64(canvas.client_height) }
    scene.follow(exhibit.valley, exhibit.now())
    scene.draw(canvas, Shot {
      lens: viewport.lens(),
      seconds: F32(now / 1000.0),
      snow_line: F32(weather.snow_line(exhibit.warmth)),
    })
  }
}

view Page() {
  <main>
    <canvas
      role="img"
      aria-label="A map of a glacier's valley."
      on.mount={@screen = element}
    ></canvas>
    if @has_gpu == false { <p>"This page needs WebGPU."</p> }
  </main>
}
