// The keyboard, whose crosshair stands in for a finger.
import extra/gestures { Motion }
import ../guide
import ./camera
import ./requests
import ./stroke { Pixel }

const opening_aim = (0.5, 0.5)

// This is in shares of the window's width and height, so that it's still in sight after a resize.
var aim = opening_aim

pub live crosshair = (@aim.0 * camera.window.width, @aim.1 * camera.window.height)

pub fn press_key(event: KeyEvent) {
  if event.ctrl or event.alt or event.meta { return }
  step = if event.shift { 2.0 } else { 10.0 }
  match event.key {
    "ArrowLeft" => move_crosshair(-step, 0.0)
    "ArrowRight" => move_crosshair(step, 0.0)
    "ArrowUp" => move_crosshair(0.0, -step)
    "ArrowDown" => move_crosshair(0.0, step)
    "Enter" | " " => if not event.repeat { press_crosshair(event.key) }
    else => return
  }

  event.prevent_default()
}

pub fn lift_key(event: KeyEvent) { stroke.lift(:key(event.key)) }

pub fn reset() { @aim = opening_aim }

fn press_crosshair(key: Str) {
  match guide.sign_at(@crosshair.0, @crosshair.1) {
    some(topic) => requests.ask(:open_card(topic))
    none => stroke.begin(:key(key), aimed_pixel(), 8)
  }
}

// Where the window's edge stops the crosshair, the map moves instead.
fn move_crosshair(right: F64, down: F64) {
  (x, y, before) = (@crosshair.0 + right, @crosshair.1 + down, camera.window)
  @aim = ((x / before.width).clamp(0.0, 1.0), (y / before.height).clamp(0.0, 1.0))
  camera.move_view(Motion {
    x: @crosshair.0,
    y: @crosshair.1,
    dx: @crosshair.0 - x,
    dy: @crosshair.1 - y,
  })

  stroke.follow_crosshair(aimed_pixel(), before)
}

fn aimed_pixel() -> Pixel {
  Pixel { x: @crosshair.0, y: @crosshair.1, window: camera.window }
}
