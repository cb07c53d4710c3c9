// What the visitor has set. The exhibit reads these on each frame.
import extra/gestures { Motion }
import ./hand { Phase, Tool, Touch }
import ./rubble { Rock }
import ./viewport { Viewport }

pub table Pace | label: Str | months_a_second: F64 {
  paused       | "Pause"    | 0.0
  slow         | "Slow"     | 6.0
  usual        | "Play"     | 20.0
  fast         | "Fast"     | 60.0
}

pub var pace = Pace.usual

pub fn set_pace(chosen: Pace) { @pace = chosen }

// ## Climate

pub var warmth = 0.0
pub var is_climate_wandering = true

// Once a visitor has moved the slider, it stays where they left it.
pub fn set_warmth(degrees: F64) { (@warmth, @is_climate_wandering) = (degrees, false) }

pub fn let_climate_wander(is_wandering: Bool) { @is_climate_wandering = is_wandering }

pub fn suggest_warmth(degrees: F64) {
  if @is_climate_wandering { @warmth = degrees }
}

// ## Touching the map

pub var tool = Tool.rubble
pub var rock = Rock.quartz
pub var window = Viewport {}
var pointers = gestures.Pointers()

pub fn set_tool(chosen: Tool) { @tool = chosen }

pub fn set_rock(chosen: Rock) { (@rock, @tool) = (chosen, :rubble) }

pub fn resize(width: F64, height: F64) {
  @window = Viewport { ..@window, width: max(width, 1.0), height: max(height, 1.0) }
}

pub fn move_view(motion: Motion) { @window.follow(motion) }

pub fn zoom_by(scale: F64) {
  move_view(Motion { x: @window.width / 2.0, y: @window.height / 2.0, scale })
}

// One finger uses the tool, and a second puts it down so that the two can move the map.
pub fn press(event: PointerEvent) {
  if event.button != 0 { return }
  @pointers.press(event)
  touch(if @pointers.count() > 1 { :cancel } else { :press }, event)
}

pub fn drag(event: PointerEvent) {
  motion = @pointers.move(event) else return
  if @tool == :pan or @pointers.count() > 1 { move_view(motion) } else { touch(:drag, event) }
}

// Only a tap has anything left to do. A drag has already used the tool, or else moved the map.
pub fn lift(event: PointerEvent) {
  touch(if @pointers.lift(event) { :lift } else { :cancel }, event)
}

pub fn cancel(event: PointerEvent) {
  @pointers.cancel(event)
  touch(:cancel, event)
}

fn touch(phase: Phase, event: PointerEvent) {
  // A drag can leave the window, and then it runs along the edge.
  place = @window.place_at(event.x.clamp(0.0, @window.width), event.y.clamp(0.0, @window.height))
  reach = max(@window.lens().cells_per_pixel * (if event.touch { 10 } else { 5 }), 0.6)
  ask(:touch(Touch { phase, place, reach, tool: @tool, rock: @rock }))
}

// ## Requests, which wait here for the next frame

pub type Request = touch(Touch) | hide_route | new_valley

var requests: List<Request> = []

pub fn ask(request: Request) {
  proved require request is not :new_valley

  @requests.push(request)
}

// This can't be undone, so it has a function of its own, and app.stet limits who may call it.
pub fn ask_for_new_valley() { @requests.push(:new_valley) }

pub fn take_requests() -> List<Request> { replace(edit @requests, []) }
