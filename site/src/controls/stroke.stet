// The stroke that's under way, and its rules. The pointers, the keyboard and the camera say what
// has happened, and this decides which touches that makes.
import ../hand { Phase, Touch }
import ../viewport { Viewport }
import ./requests
import ./settings

// The finger, mouse or key that began a stroke.
pub type Holder = pointer(id: Int) | key(name: Text)

// A pixel of the window, and the part of the map that the window showed just then.
pub data Pixel { x: F64, y: F64, window: Viewport }

// It was last `at` that pixel, and reaches `reach` pixels from there.
data Stroke { holder: Holder, at: Pixel, reach: F32 }

var current: Stroke? = none

fn is_held_by(holder: Holder) -> Bool { @current?.holder == holder }

fn is_held_by_key() -> Bool { @current?.holder is some(:key(_)) }

// ## How it begins

// There's one stroke at a time.
pub fn begin(holder: Holder, at: Pixel, reach: F32) {
  if @current is not none and not is_held_by(holder) { return }
  stroke = Stroke { holder, at, reach }
  stroke.touch(:press, at)
  @current = stroke
}

// ## How it moves, which is only with its holder

pub fn follow_pointer(id: Int, to: Pixel) {
  if is_held_by(:pointer(id)) { draw_to(to, to.window) }
}

// An arrow may pan the map as well, so `before` is the window as it was pressed.
pub fn follow_crosshair(to: Pixel, before: Viewport) {
  if is_held_by_key() { draw_to(to, before) }
}

// `before` is the window as this move began. If that isn't as the stroke left it, the map has moved
// under the holder, who didn't draw that part.
fn draw_to(to: Pixel, before: Viewport) {
  stroke = @current else return
  if before != stroke.at.window { stroke.touch(:skip, Pixel { ..stroke.at, window: before }) }
  stroke.touch(:drag, to)
  @current = Stroke { ..stroke, at: to }
}

// ## How it ends

pub fn lift(holder: Holder) {
  if is_held_by(holder) { end(:lift) }
}

pub fn cancel(holder: Holder) {
  if is_held_by(holder) { end(:cancel) }
}

// Another pointer has landed, which makes a pinch of a pointer's stroke.
pub fn yield_to_pinch() {
  if not is_held_by_key() { end(:cancel) }
}

// A key that's let go after the map has lost the focus is never reported.
pub fn lose_focus() {
  if is_held_by_key() { end(:cancel) }
}

// A new size puts another place under every finger.
pub fn cancel_if_resized(width: F64, height: F64) {
  last = @current?.at else return
  if (width, height) != (last.window.width, last.window.height) { end(:cancel) }
}

pub fn reset() { end(:cancel) }

fn end(phase: Phase) {
  stroke = @current else return
  stroke.touch(phase, stroke.at)
  @current = none
}

// ## What it asks for

// Each touch has the tool and the rock that are in hand just then.
fn Stroke.touch(self, phase: Phase, at: Pixel) {
  // A drag can leave the window, and then it runs along the edge.
  place = at.window.place_at(at.x.clamp(0.0, at.window.width), at.y.clamp(0.0, at.window.height))
  reach = max(at.window.lens().cells_per_pixel * @reach, 0.6)
  requests.ask(:touch(Touch { phase, place, reach, tool: settings.tool, rock: settings.rock }))
}
