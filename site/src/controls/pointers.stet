// The fingers and the mouse, on the map or on its signs.
import extra/gestures
import ../landmark { Topic }
import ./camera
import ./requests
import ./settings
import ./stroke { Pixel }

var pointers = gestures.Pointers()
var pressed_sign: Topic? = none

// One finger uses the tool, and a second puts it down so that the two can move the map. One
// that lands on a sign uses no tool, but it can still pan or be half of a pinch.
pub fn press(event: PointerEvent, sign: Topic? = none) {
  if event.button != 0 { return }
  camera.measure_window()
  @pointers.press(event)
  @pressed_sign = sign
  stroke.yield_to_pinch()
  if @pointers.count() == 1 and sign is none {
    stroke.begin(:pointer(event.id), pixel_of(event), if event.touch { 10 } else { 5 })
  }
}

pub fn drag(event: PointerEvent) {
  motion = @pointers.move(event) else return

  // The window may have changed since the last frame.
  camera.measure_window()
  if settings.tool == :pan or @pointers.count() > 1 {
    stroke.cancel(:pointer(event.id))
    camera.move_view(motion)
  } else {
    stroke.follow_pointer(event.id, pixel_of(event))
  }
}

// Only a tap has anything left to do. A drag has already used the tool, or else moved the map.
pub fn lift(event: PointerEvent) {
  is_tap = @pointers.lift(event)
  if is_tap and @pressed_sign is some(topic) { requests.ask(:open_card(topic)) }
  if is_tap { stroke.lift(:pointer(event.id)) } else { stroke.cancel(:pointer(event.id)) }
}

pub fn cancel(event: PointerEvent) {
  @pointers.cancel(event)
  stroke.cancel(:pointer(event.id))
}

fn pixel_of(event: PointerEvent) -> Pixel {
  Pixel { x: event.x, y: event.y, window: camera.window }
}
