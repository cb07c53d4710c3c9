// How the page starts, and gets by without a GPU. Its other tests are in visits/, by subject.
import shading { vec2 }
import test_tabs { wait }
import ./visits/helpers/actions { open_exhibit, open_playing, skip, swipe }
import ./visits/helpers/colors { color_of, is_ice }
import ./visits/helpers/readings { boulder_count, year }

with test_tabs

// ## Without a picture

test "without a GPU, the page says what it needs" {
  set_time_limit(48m)
  tab = test_tabs.open_tab("/")
  expect tab.is_visible("This page needs WebGPU.")
}

test "a swipe only tips rubble while there's a picture to aim at" {
  set_time_limit(48m)
  tab = open_exhibit()
  tab.set_gpu_drawing(false)
  expect tab.is_visible("A hundred years of snow are falling…")
  swipe(tab)
  wait(600ms)
  at_first = boulder_count(tab)

  // The page first waits for a lost GPU, and then says that it has none.
  tab.click("Pause")
  tab.lose_gpu(missing_for: 3s)
  for time in [500ms, 2s] {
    wait(time)
    swipe(tab)
  }

  expect tab.is_visible("This page needs WebGPU.")
  wait(2s)
  expect [at_first, boulder_count(tab)].all(count => count < 3000)

  swipe(tab)
  wait(400ms)
  expect boulder_count(tab) > 3500
}

// ## When the GPU comes back

// A hidden tab gets no frames, so the exhibit never sees the time when it had no GPU.
test "the valley survives a GPU that goes and comes back while the screen is asleep" {
  set_time_limit(48m)
  tab = open_playing()
  tab.hide()
  tab.lose_gpu(missing_for: 1s)
  wait(5s)
  tab.show()
  skip(tab, 1s)
  expect year(tab) > 102 and is_ice(color_of(tab, vec2(20, 48)))
}

test "the valley runs on and is drawn, however a sleep overlaps the loss of the GPU" {
  set_time_limit(48m)
  sleeps_first = each(true, false)
  tab = open_playing()
  for wakes_first in [true, false] {
    before = year(tab)
    tab.set_gpu_drawing(false)
    if sleeps_first { tab.hide() }
    tab.lose_gpu(missing_for: 1s)
    wait(500ms)
    if not sleeps_first { tab.hide() }
    if wakes_first { tab.show() }
    wait(2s)
    if not wakes_first { tab.show() }
    skip(tab, 1s)
    expect year(tab) > before and is_ice(color_of(tab, vec2(20, 48)))
  }
}
