// What the visitor has set. The exhibit reads these on each frame.
import browser
import extra/gestures { Motion }
import ./attendance { Contact }
import ./guide
import ./hand { Phase, Tool, Touch }
import ./landmark { Topic }
import ./rubble { Rock }
import ./viewport { Viewport }

const opening_pace = Pace.usual
const opening_rock = Rock.quartz
const opening_aim = (0.5, 0.5)

pub table Pace | label: Str | months_a_second: F64 {
  paused       | "Pause"    | 0.0
  slow         | "Slow"     | 6.0
  usual        | "Play"     | 20.0
  fast         | "Fast"     | 60.0
}

pub var pace = opening_pace

pub fn set_pace(chosen: Pace) { @pace = chosen }

// ## Climate

pub var warmth = 0.0
pub var is_climate_wandering = true

// Once a visitor has moved the slider, it stays where they left it.
pub fn set_warmth(degrees: F64) { (@warmth, @is_climate_wandering) = (degrees, false) }

pub fn let_climate_wander(is_wandering: Bool) { @is_climate_wandering = is_wandering }

pub fn suggest_warmth(degrees: F64) {
  if @is_climate_wandering { @warmth = degrees }
}

// ## Touching the map

pub var tool = Tool.rubble
pub var rock = opening_rock
pub var window = Viewport {}
var pointers = gestures.Pointers()
var pressed_sign: Topic? = none

pub fn set_tool(chosen: Tool) { @tool = chosen }

pub fn set_rock(chosen: Rock) { (@rock, @tool) = (chosen, :rubble) }

// A new size puts another place under every finger, so it ends the stroke.
pub fn measure_window() {
  canvas = document.element("canvas")
  (width, height) = (max(F64(canvas.client_width), 1.0), max(F64(canvas.client_height), 1.0))
  if (width, height) != (@window.width, @window.height) { end_stroke(:cancel) }
  @window = Viewport { ..@window, width, height }
}

pub fn move_view(motion: Motion) { @window.follow(motion) }

pub fn zoom_by(scale: F64) {
  move_view(Motion { x: @window.width / 2.0, y: @window.height / 2.0, scale })
}

// One finger uses the tool, and a second puts it down so that the two can move the map. One
// that lands on a sign uses no tool, but it can still pan or be half of a pinch.
pub fn press(event: PointerEvent, sign: Topic? = none) {
  if event.button != 0 { return }
  measure_window()
  @pointers.press(event)
  @pressed_sign = sign
  if holder() is some(:pointer(_)) { end_stroke(:cancel) }
  if @pointers.count() == 1 and sign is none {
    begin_stroke(:pointer(event.id), event.x, event.y, if event.touch { 10 } else { 5 })
  }
}

pub fn drag(event: PointerEvent) {
  motion = @pointers.move(event) else return

  // The window may have changed since the last frame.
  measure_window()
  is_stroke = holder() == Contact.pointer(event.id)
  if @tool == :pan or @pointers.count() > 1 {
    if is_stroke { end_stroke(:cancel) }
    move_view(motion)
  } else if is_stroke {
    draw_to(event.x, event.y, @window)
  }
}

// Only a tap has anything left to do. A drag has already used the tool, or else moved the map.
pub fn lift(event: PointerEvent) {
  is_tap = @pointers.lift(event)
  if is_tap and @pressed_sign is some(topic) { ask(:open_card(topic)) }
  if holder() == Contact.pointer(event.id) {
    end_stroke(if is_tap { :lift } else { :cancel })
  }
}

pub fn cancel(event: PointerEvent) {
  @pointers.cancel(event)
  if holder() == Contact.pointer(event.id) { end_stroke(:cancel) }
}

// ## The stroke that's under way

// `holder` is the finger, mouse or key that began it. It was last at the pixel (`x`, `y`) of
// `window`, and reaches `reach` pixels.
data Stroke { holder: Contact, x: F64, y: F64, reach: F32, window: Viewport }

var stroke: Stroke? = none

fn holder() -> Contact? { @stroke?.holder }

// There's one stroke at a time.
fn begin_stroke(contact: Contact, x: F64, y: F64, reach: F32) {
  if holder() is some(other) and other != contact { return }
  @stroke = Stroke { holder: contact, x, y, reach, window: @window }
  touch(:press)
}

// `view` is the window as this move began. If that isn't as the stroke left it, the map has moved
// under the holder, who didn't draw that part.
fn draw_to(x: F64, y: F64, view: Viewport) {
  last = @stroke else return
  if view != last.window {
    @stroke = Stroke { ..last, window: view }
    touch(:skip)
  }

  @stroke = Stroke { ..last, x, y, window: @window }
  touch(:drag)
}

fn end_stroke(phase: Phase) {
  touch(phase)
  @stroke = none
}

fn touch(phase: Phase) {
  at = @stroke else return

  // A drag can leave the window, and then it runs along the edge.
  place = at.window.place_at(at.x.clamp(0.0, at.window.width), at.y.clamp(0.0, at.window.height))
  reach = max(at.window.lens().cells_per_pixel * at.reach, 0.6)
  ask(:touch(Touch { phase, place, reach, tool: @tool, rock: @rock }))
}

// ## Signs

pub var are_signs_on = true

pub fn switch_signs(are_on: Bool) {
  @are_signs_on = are_on
  if not are_on { ask(:close_card) }
}

// ## The keyboard, whose crosshair stands in for a finger

// This is in shares of the window's width and height, so that it's still in sight after a resize.
var aim = opening_aim

pub live crosshair = (@aim.0 * @window.width, @aim.1 * @window.height)

pub fn press_key(event: KeyEvent) {
  if event.ctrl or event.alt or event.meta { return }
  step = if event.shift { 2.0 } else { 10.0 }
  match event.key {
    "ArrowLeft" => move_crosshair(-step, 0.0)
    "ArrowRight" => move_crosshair(step, 0.0)
    "ArrowUp" => move_crosshair(0.0, -step)
    "ArrowDown" => move_crosshair(0.0, step)
    "Enter" | " " => if not event.repeat { press_crosshair(event.key) }
    else => return
  }

  event.prevent_default()
}

pub fn lift_key(event: KeyEvent) {
  if holder() == Contact.key(event.key) { end_stroke(:lift) }
}

// A key that's let go after the map has lost the focus is never reported.
pub fn cancel_key() {
  if holder() is some(:key(_)) { end_stroke(:cancel) }
}

fn press_crosshair(key: Str) {
  match guide.sign_at(@crosshair.0, @crosshair.1) {
    some(topic) => ask(:open_card(topic))
    none => begin_stroke(:key(key), @crosshair.0, @crosshair.1, 8)
  }
}

// Where the window's edge stops the crosshair, the map moves instead.
fn move_crosshair(right: F64, down: F64) {
  (x, y, view) = (@crosshair.0 + right, @crosshair.1 + down, @window)
  @aim = ((x / @window.width).clamp(0.0, 1.0), (y / @window.height).clamp(0.0, 1.0))
  move_view(Motion { x: @crosshair.0, y: @crosshair.1, dx: @crosshair.0 - x, dy: @crosshair.1 - y })
  if holder() is some(:key(_)) { draw_to(@crosshair.0, @crosshair.1, view) }
}

// ## For the next visitor

// Puts everything back to how the page opens, apart from the valley.
pub fn reset() {
  end_stroke(:cancel)
  (@pace, @is_climate_wandering, @aim) = (opening_pace, true, opening_aim)
  set_rock(opening_rock)
  switch_signs(true)
  @window = Viewport { width: @window.width, height: @window.height }
  ask(:close_all)
}

// ## Requests, which wait here for the next frame

// `tour` has the signs that are showing, and `close_all` also sends the tour back to its start.
pub type Request =
  | touch(Touch)
  | hide_route
  | open_card(Topic)
  | close_card
  | tour(List<Topic>)
  | close_all
  | new_valley

var requests: List<Request> = []

pub fn ask(request: Request) {
  proved require request is not :new_valley

  @requests.push(request)
}

// This can't be undone, so it has a function of its own, and app.stet limits who may call it.
pub fn ask_for_new_valley() {
  @is_climate_wandering = true
  @requests.push(:new_valley)
}

pub fn take_requests() -> List<Request> { replace(edit @requests, []) }
