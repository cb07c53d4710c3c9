// The storms and drifts that the Snow tool paints.
import shading { Vec2, vec2 }
import test_tabs { BrowserTab, TestColor, css, wait }
import ./helpers/actions { glance, move_mouse, open_exhibit, open_paused, press_times, skip, tap }
import ./helpers/colors { colors_along, is_white }
import ./helpers/readings { year }

with test_tabs

// ## Storms

// Colors that are under a storm at (87, 66), and clear of its drift.
fn beyond_drift(tab: BrowserTab) -> List<TestColor> {
  [F32(83.5), 90.5].flat_map(x => colors_along(tab, vec2(x, 63), vec2(x, 70)))
}

test "a painted storm snows on a bare peak, and coats it with ice" {
  set_time_limit(48m)
  tab = open_exhibit()
  wait(200ms)
  (west, east) = (vec2(82, 66), vec2(92, 66))
  expect colors_along(tab, west, east).all(color => color.b < 190)
  expect not beyond_drift(tab).any(is_white)

  // The valley is paused, so whatever is white beyond the drift is a flake.
  tab.click("Pause")
  tab.click("Snow")
  tap(tab, vec2(87, 66))
  wait(200ms)
  expect beyond_drift(tab).any(is_white)

  tab.click("Fast")
  skip(tab, 3s)
  expect colors_along(tab, west, east).count(color => color.b > 190) > 8
}

// ## Drifts

// Whether there's unbroken snow for two cells each way from a place, which ends in shade a cell
// farther out. Flakes hide some of the shade.
fn shows_drift(tab: BrowserTab, middle: Vec2, across: Vec2) -> Bool {
  colors_along(tab, middle - across * 2, middle + across * 2).all(is_white)
    and [across, -across].all(way => [F32(-0.6), 0, 0.6].any(aside => {
      start = middle + way.perpendicular() * aside
      colors_along(tab, start + way * 2.4, start + way * 3.2).any(color => color.r < 170)
    }))
}

test "a drift shows through its cloud in the next picture, while paused or playing" {
  set_time_limit(48m)
  tab = open_paused()
  (peak, east, south) = (vec2(87.5, 66.5), vec2(1, 0), vec2(0, 1))
  tab.click("Snow")
  expect tab.has_text(css(".dock"), "Paint snow on the peaks.")
  tap(tab, peak)
  glance(tab)
  expect shows_drift(tab, peak, east) and shows_drift(tab, peak, south) and year(tab) == 102

  move_mouse(tab, peak - east * 5)
  tab.pointer_down()
  move_mouse(tab, peak + east * 5)
  glance(tab)
  expect colors_along(tab, peak - east * 7, peak + east * 7).all(is_white)
  expect [-east * 4, east * 4].all(along => shows_drift(tab, peak + along, south))
  tab.pointer_up()

  tab.click("Fast")
  tap(tab, vec2(100.5, 22.5))
  glance(tab)
  expect shows_drift(tab, vec2(100.5, 22.5), south)
}

test "Space lays a drift, but a pinch, an interrupted tap and a tap with Look don't" {
  set_time_limit(48m)
  tab = open_paused()
  peak = vec2(87.5, 66.5)
  glance(tab)
  bare = colors_along(tab, vec2(85, 66.5), vec2(90, 66.5))

  tab.click("Look")
  tap(tab, peak)
  tab.click("Snow")
  tab.finger_down(css("canvas"), 437.5, 332.5)
  wait(100ms)
  tab.cancel_touch()
  tab.finger_down(css("canvas"), 437.5, 332.5)
  tab.finger_down(css("canvas"), 447.5, 342.5, finger: 2)
  tab.finger_move(css("canvas"), 477.5, 372.5, finger: 2)
  for finger in [2, 1] { tab.finger_up(finger: finger) }
  tab.click("Show all")
  glance(tab)
  expect colors_along(tab, vec2(85, 66.5), vec2(90, 66.5)) == bare

  // This takes the crosshair from (96, 60) to (87.6, 66.4).
  tab.focus(css("canvas"))
  for (key, count) in [("left", 4), ("shift+left", 1), ("down", 3), ("shift+down", 1)] {
    press_times(tab, key, count)
  }

  tab.press("space")
  tab.focus("Snow")
  glance(tab)
  expect shows_drift(tab, peak, vec2(1, 0)) and shows_drift(tab, peak, vec2(0, 1))
}
