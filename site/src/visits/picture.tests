// What the picture shows, and how it moves.
import shading { vec2 }
import test_tabs { BrowserTab, css, wait }
import ./helpers/actions { open_exhibit, open_paused, tap }
import ./helpers/colors {
  color_of, colors_along, is_blue, is_gravel, is_green, is_ice, is_red, is_tree, is_water,
}

with test_tabs

test "the first screen shows a glacier in its landscape" {
  set_time_limit(48m)
  tab = open_exhibit()
  wait(200ms)
  expect colors_along(tab, vec2(184, 30), vec2(184, 34)).any(is_green)
  expect colors_along(tab, vec2(176, 94), vec2(186, 96)).count(is_tree) > 5
  expect colors_along(tab, vec2(175, 64), vec2(175, 68)).count(is_gravel) > 5
  expect is_water(color_of(tab, vec2(190, 58)))
  expect is_ice(color_of(tab, vec2(20, 48)))

  // The red stripe from one spur runs north of the blue one from the next.
  across = colors_along(tab, vec2(84, 42), vec2(84, 54))
  expect (across.find_where(is_red) else 99) < (across.find_where(is_blue) else 0)
}

// ## Crevasses

// Which pixels are in a narrow dark line, on two lanes of clean ice that follow the flow.
fn crevasses_in_narrows(tab: BrowserTab) -> List<Bool> {
  [vec2(116, 72), vec2(116, 73)].flat_map(start => {
    reds = colors_along(tab, start, start + vec2(14, -2)).map(color => color.r)
    List.filled_by(reds.size - 4, k => reds[k + 2] + 12 < min(reds[k], reds[k + 4]))
  })
}

// How many of the marks in `before` are `shift` places farther along in `after`.
fn overlap(before: [Bool], after: [Bool], shift: Int) -> Int {
  var count = 0
  for k, is_marked in before {
    if is_marked and after.get(k + shift) == true { count += 1 }
  }

  count
}

test "crevasses ride down the valley with the ice" {
  set_time_limit(48m)
  tab = open_exhibit()
  wait(200ms)
  before = crevasses_in_narrows(tab)
  wait(100ms)
  after = crevasses_in_narrows(tab)

  // The ice here moves about two pixels a month, and two months have passed.
  shifts = List.filled_by(41, k => k - 20)
  best = shifts.max_by(shift => overlap(before, after, shift)) else 0
  expect 3 <= best <= 5

  // The speed varies along a lane, so not every crevasse moves by the very same number of pixels.
  expect overlap(before, after, best) * 3 > before.count(is_marked => is_marked)
}

// ## Boulders

// How far east the dark rim of the chosen boulder's marker reaches, near where it was touched.
fn marker_east(tab: BrowserTab) -> Int {
  List.filled_by(80, k => 230 + k).last_where(x => [92.0, 100.0, 108.0].any(y => {
    color = tab.color_at(css("canvas"), F64(x), y)
    color.r < 40 and color.g < 50 and color.b < 70
  })) else panic("a marker")
}

// At this speed and frame rate, every fifth frame falls just short of the end of a month.
test "a carried boulder glides forward in every frame" {
  set_time_limit(48m)
  tab = open_paused()
  for _ in 0..2 { tab.click("Zoom in") }
  for _ in 0..2 { tap(tab, vec2(48, 20)) }
  tab.set_frame_rate(100)
  wait(400ms)
  tab.set_gpu_drawing(true)
  tab.click("Fast")
  var easts = List<Int>()
  for _ in 0..6 {
    wait(10ms)
    easts.push(marker_east(tab))
  }

  expect easts == easts.sorted() and easts[5] > easts[0] + 10
}
