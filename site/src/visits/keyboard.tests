// The keyboard's crosshair stands in for a finger.
import shading { vec2 }
import test_tabs { css, wait }
import ./helpers/actions { aim_at_bare_mountain, open_paused, open_playing, press_times, skip, tap }
import ./helpers/colors { colors_along, is_pink, is_water, is_white }
import ./helpers/readings { boulder_count, is_crosshair_at, open_cards, tipped_by }

with test_tabs

// The crosshair starts in the middle, at (96, 60), and each arrow moves it two cells.
test "someone with only a keyboard can choose a boulder, tip rubble, paint snow and move the map" {
  set_time_limit(48m)
  tab = open_playing()
  tab.press("tab")
  expect tab.is_focused(css("canvas"))
  tab.press_in("Pause", "enter")
  wait(400ms)
  before = boulder_count(tab)

  tab.focus(css("canvas"))
  press_times(tab, "right", 37)
  tab.press("shift+left")
  press_times(tab, "down", 3)
  tab.press("enter")
  wait(400ms)
  story = tab.texts(css(".story"))
  expect story.size == 1 and boulder_count(tab) == before

  // A click on that place chooses the same boulder.
  tab.click("Hide the route")
  tap(tab, vec2(169.6, 66))
  wait(100ms)
  expect tab.texts(css(".story")) == story

  // A line that's eight cells long has 26 boulders, besides the rockfall's first ten.
  press_times(tab, "right", 9)
  tab.key_down("space")
  press_times(tab, "up", 4)
  tab.key_repeat("space")
  tab.key_up("space")
  press_times(tab, "up", 3)
  wait(400ms)
  expect boulder_count(tab) == before + 36

  tab.press_in("Snow", "enter")
  tab.focus(css("canvas"))
  press_times(tab, "left", 50)
  press_times(tab, "down", 7)
  tab.press("enter")
  skip(tab, 100ms)
  expect colors_along(tab, vec2(82, 66), vec2(92, 66)).any(is_white)

  // Once it's zoomed in, the map follows the crosshair to the lake, and the rubble that's in it.
  tab.set_gpu_drawing(false)
  tab.press_in("Zoom in", "enter")
  tab.focus(css("canvas"))
  press_times(tab, "right", 110)
  skip(tab, 100ms)
  expect colors_along(tab, vec2(182, 72), vec2(185, 72)).any(is_pink)
  expect colors_along(tab, vec2(186, 70), vec2(191, 70)).all(is_water)
}

test "a key that's pressed with Ctrl or Alt neither aims nor touches" {
  set_time_limit(48m)
  tab = open_paused()
  tab.focus(css("canvas"))
  for keys in ["ctrl+up", "alt+down", "ctrl+enter", "ctrl+space"] {
    expect tipped_by(tab, () => tab.press(keys)) == 0
    expect is_crosshair_at(tab, 480, 300) and open_cards(tab) == []
  }
}

test "Space does nothing if the map loses the focus while it's held, and works the next time" {
  set_time_limit(48m)
  tab = open_paused()
  aim_at_bare_mountain(tab)
  interrupted = tipped_by(tab, () => {
    tab.key_down("space")
    tab.press("tab")
    expect not tab.is_focused(css("canvas"))
    tab.press("shift+tab")
    expect tab.is_focused(css("canvas"))
    tab.key_up("space")
  })

  expect interrupted == 0
  expect tipped_by(tab, () => tab.press("space")) == 10
}

test "the crosshair keeps its share of a window that changes size" {
  set_time_limit(48m)
  tab = open_paused()
  aim_at_bare_mountain(tab)
  expect is_crosshair_at(tab, 400, 380)
  tab.resize(1200, 750)
  wait(100ms)
  expect is_crosshair_at(tab, 500, 475)
}
