// What a test does to the page. A place is in cells, and is where the opening view shows it.
import shading { Vec2, vec2 }
import test_tabs { BrowserTab, css, open_blank_tab, wait }
import ./readings { boulder_count, open_cards }

// The window shows the whole map, at this many pixels to a cell.
pub const cell_pixels = 5.0

// The place that's under the center of a sign or a control.
pub fn place_under(tab: BrowserTab, target: Str) -> Vec2 {
  box = tab.bounding_box(target)
  vec2(F32(box.x + box.width / 2.0), F32(box.y + box.height / 2.0)) / cell_pixels
}

// ## Opening the page

// The page has only just loaded, and will draw every frame.
pub fn open_exhibit(width: Int = 960, height: Int = 600) -> BrowserTab {
  tab = open_blank_tab()
  tab.add_gpu()
  tab.resize(width, height)
  tab.set_frame_rate(10)
  tab.visit("/")
  tab
}

// The page is ready for a touch. Drawing is slow, so it draws nothing until a `skip` or a `glance`.
pub fn open_playing(width: Int = 960, height: Int = 600) -> BrowserTab {
  tab = open_exhibit(width: width, height: height)
  tab.set_gpu_drawing(false)
  wait(200ms)
  tab
}

// The same, but paused in year 102, with 2,758 boulders.
pub fn open_paused(width: Int = 960, height: Int = 600) -> BrowserTab {
  tab = open_playing(width: width, height: height)
  tab.click("Pause")
  wait(400ms)
  tab
}

// A paused valley that has this many boulders, whose visitor has just let go.
pub fn open_scribbled(count: Int) -> BrowserTab {
  tab = open_paused()
  var x: F32 = 188
  move_mouse(tab, vec2(x, 60))
  tab.pointer_down()
  scribble(tab, edit x, 100)
  scribble(tab, edit x, count - boulder_count(tab))
  tab.pointer_up()
  expect boulder_count(tab) == count
  tab
}

// ## Letting time pass

// Lets time pass without the cost of drawing it, and then draws.
pub fn skip(tab: BrowserTab, time: Duration) {
  tab.set_gpu_drawing(false)
  wait(time)
  tab.set_gpu_drawing(true)
  wait(200ms)
}

// Draws just the next picture.
pub fn glance(tab: BrowserTab) {
  tab.set_gpu_drawing(true)
  wait(100ms)
  tab.set_gpu_drawing(false)
}

// Lets time pass at one frame a second, which is far quicker to test.
pub fn leave(tab: BrowserTab, time: Duration) {
  tab.set_frame_rate(1)
  wait(time - 1s)
  tab.set_frame_rate(10)
  wait(1s)
}

// ## The mouse

pub fn move_mouse(tab: BrowserTab, place: Vec2) {
  tab.point_at(css("canvas"), F64(place.x) * cell_pixels, F64(place.y) * cell_pixels)
}

pub fn tap(tab: BrowserTab, place: Vec2) {
  move_mouse(tab, place)
  tab.pointer_down()
  tab.pointer_up()
}

// Drags the mouse between two places.
pub fn drag(tab: BrowserTab, from: Vec2, to: Vec2) {
  move_mouse(tab, from)
  tab.pointer_down()
  move_mouse(tab, to)
  tab.pointer_up()
}

// Drags out some 800 boulders, if the map takes the touch.
pub fn swipe(tab: BrowserTab) {
  move_mouse(tab, vec2(20, 70))
  tab.pointer_down()
  for x in [140, 20] { move_mouse(tab, vec2(F32(x), 70)) }
  tab.pointer_up()
}

// Drags a pointer that's down at `x` to and fro, just far enough to tip `count` boulders, and waits
// for the figures.
pub fn scribble(tab: BrowserTab, edit x: F32, count: Int) {
  var left = count
  while left > 0 {
    room = ((max(x, 192 - x) - 2) / 0.3).to_int_clamped()
    step: F32 = if x < 96 { 0.3 } else { -0.3 }
    x += F32(min(left, room)) * step
    left -= min(left, room)

    // Going half a step farther keeps rounding from changing the count.
    move_mouse(tab, vec2(x + step / 2, 60))
  }

  wait(400ms)
}

// The title of the story that a click on this pixel opens.
pub fn story_at(tab: BrowserTab, x: F64, y: F64) -> Text {
  tab.point_at(css("canvas"), x, y)
  tab.pointer_down()
  tab.pointer_up()
  wait(100ms)
  tab.texts(css(".story h2"))[0]
}

pub fn read_card(tab: BrowserTab, sign: Str) -> Text {
  tab.click(sign)
  wait(100ms)
  expect open_cards(tab) == [sign]
  tab.texts(css(".sign-card p"))[0]
}

pub fn start_new_valley(tab: BrowserTab) {
  tab.click("New valley")
  tab.click("Start")
  wait(400ms)
}

// ## The keyboard

pub fn press_times(tab: BrowserTab, key: Str, count: Int) {
  for _ in 0..count { tab.press(key) }
}

// Takes the crosshair from the window's center to the pixel (400, 380).
pub fn aim_at_bare_mountain(tab: BrowserTab) {
  tab.focus(css("canvas"))
  for key in ["left", "down"] { press_times(tab, key, 8) }
}
