// The page: it finds a GPU, runs the exhibit on each frame, and lays the panels over the map.
import browser
import gpu
import site
import extra/gestures
import extra/zoomable/buttons
import widgets/dialog
import ./caretaker
import ./controls/camera
import ./controls/keyboard
import ./controls/pointers
import ./controls/requests
import ./controls/settings
import ./controls/stroke
import ./engine
import ./exhibit { Exhibit }
import ./guide
import ./journey { Journey }
import ./landmark { Topic }
import ./panels/card { Card }
import ./panels/dock { Dock }
import ./panels/readout { Readout }
import ./panels/scale { Scale }
import ./panels/signs { Signs }
import ./panels/story { Story }
import ./report { Report }
import ./viewport

const config = site.Config { wasm: ["site/src/engine"] }

// Only the action that asks the visitor first, and the caretaker's countdown, can throw a valley
// away.
claim never uses requests.ask_for_new_valley except [dock.offer_new_valley, caretaker.look_after]

// The figures change this many milliseconds apart, so that they can be read.
const report_interval = 250.0

// A scene only works on the GPU that made it, and that can be replaced between two frames. So each
// one that's found has a number.
type Graphics = sought | missing | found(number: Int)

var screen: HTMLCanvasElement? = none
var graphics = Graphics.sought
var figures: Report? = none
var chosen: Journey? = none
var explained: Topic? = none

// Rubble can't be taken back, so a touch only starts while there's a picture to aim at.
live has_picture = @graphics is :found(_) and @figures is not none

// A browser may take its GPU away, as after a long sleep, and then have none for a while.
task find_gpu {
  var count = 0
  loop {
    if await gpu.start() {
      count += 1
      @graphics = :found(count)
      await gpu.lost()
      @graphics = :sought
    } else {
      @graphics = :missing
    }

    await sleep(2s)
  }
}

// The exhibit is too large to keep in a var, so this task owns it. It outlasts a lost GPU.
task play {
  run while @screen is some(canvas)

  // It makes one exhibit, whose valley is only replaced when that's requested.
  claim Exhibit.new.calls.size <= 1
  claim never uses engine.start except [Exhibit.new]
  claim never uses engine.start_again except [Exhibit.advance]

  // The caretaker goes by the boulders that the valley has just then.
  claim before caretaker.look_after(_, boulders) {
    last engine.boulder_count returned count and count == boulders
  }

  // The valley's history takes a second or two to run, so let the page say so first.
  await sleep(20ms)
  var running = Exhibit()
  loop {
    var last_frame = await Window.next_frame()
    :found(number) = @graphics else continue

    var scene = running.new_scene(canvas), next_report = last_frame
    while @graphics == :found(number) {
      running.draw(edit scene, canvas)
      @chosen = running.journey()

      // A new card brings the year up to date, since its ridge may be newer than the figures.
      if last_frame >= next_report or running.card != @explained {
        (@figures, next_report) = (running.figures(), last_frame + report_interval)
      }

      @explained = running.card
      await next_draw()
      guide.post_signs(running.marks)

      now = await Window.next_frame()
      if @graphics == :found(number) {
        caretaker.look_after(now, running.boulder_count())
      } else {
        caretaker.lose_picture()
      }

      // A hidden tab gets no frames, so the gap is limited.
      running.advance(min(now - last_frame, 100.0) / 1000.0)
      last_frame = now
    }
  }
}

view Page() {
  <main class="dark" on.mount={caretaker.listen()} on.keydown.escape={requests.ask(:close_card)}>
    <canvas
      role="application"
      tabindex="0"
      aria-describedby="keys"
      class.panning={settings.tool == :pan}
      aria-label="A glacier seen from above. Five streams of ice merge, and carry stripes of colored rock to curved ridges at its tip."
      on.mount={@screen = element}
      on.pointerdown={if @has_picture { pointers.press(event) }}
      on.pointermove={pointers.drag(event)}
      on.pointerup={pointers.lift(event)}
      on.pointercancel={pointers.cancel(event)}
      on.wheel.prevent={camera.move_view(gestures.wheel(event, always_zooms: true))}
      on.keydown={if @has_picture { keyboard.press_key(event) }}
      on.keyup={keyboard.lift_key(event)}
      on.blur={stroke.lose_focus()}
    ></canvas>
    <Crosshair/>
    if @has_picture { <Signs open={@explained}/> }
    if @graphics == :missing {
      <p class="notice">"This page needs WebGPU."</p>
    } else if @figures is some(latest) {
      <Readout report={latest}/>
      <Dock boulders={latest.boulders}/>
      <Zoomer/>
      if caretaker.seconds_left is some(seconds) { <Countdown seconds={seconds}/> }
      if @chosen is some(trip) {
        <Story journey={trip} on.close={requests.ask(:hide_route)}/>
      }
      if @explained is some(topic) {
        <Card topic={topic} year={latest.year} on.close={requests.ask(:close_card)}/>
      }
    } else {
      <p class="notice">"A hundred years of snow are falling…"</p>
    }
    <dialog.ConfirmDialog/>
  </main>
}

// The styles only show this while the keyboard is on the map.
view Crosshair() {
  <div class="keyboard">
    <div
      class="crosshair"
      style.left="{keyboard.crosshair.0}px"
      style.top="{keyboard.crosshair.1}px"
    ></div>
    <p id="keys">"The arrows aim. Press Space to touch, or hold it to draw."</p>
  </div>
}

// A screen reader reads this once, and not at each tick of its timer.
view Countdown(seconds: Int) {
  <p class="countdown" role="alert">
    "A new valley starts in "<b role="timer">{seconds.with_noun("second", "seconds")}</b>
    ". Touch to keep this one."
  </p>
}

view Zoomer() {
  scale = camera.window.zoom.scale

  <div class="zoomer">
    <buttons.Buttons
      can_zoom_in={scale < viewport.most_zoom}
      can_zoom_out={scale > 1.0}
      on.zoom={camera.zoom_by(value)}
    />
    <Scale meters_per_pixel={camera.window.meters_per_pixel()}/>
  </div>
}
