// Which part of the map the visitor has in view.
import browser
import extra/gestures { Motion }
import ../viewport { Viewport }
import ./stroke

pub var window = Viewport {}

pub fn measure_window() {
  canvas = document.element("canvas")
  (width, height) = (max(F64(canvas.client_width), 1.0), max(F64(canvas.client_height), 1.0))
  stroke.cancel_if_resized(width, height)
  @window = Viewport { ..@window, width, height }
}

pub fn move_view(motion: Motion) { @window.follow(motion) }

pub fn zoom_by(scale: F64) {
  move_view(Motion { x: @window.width / 2.0, y: @window.height / 2.0, scale })
}

pub fn reset() {
  @window = Viewport { width: @window.width, height: @window.height }
}
