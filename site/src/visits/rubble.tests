// The Rubble tool, and the supply of boulders.
import shading { vec2 }
import test_tabs { css, wait }
import ./helpers/actions {
  move_mouse, open_exhibit, open_paused, scribble, skip, start_new_valley, tap,
}
import ./helpers/colors { colors_along, is_pink }
import ./helpers/readings { boulder_count, tipped_by }

with test_tabs

test "a tap tips ten boulders of the rock that was picked" {
  set_time_limit(48m)
  tab = open_paused()
  tab.click("Snow")
  tab.click("Black basalt")

  // The second tap lands on what the first one tipped.
  tipped = tipped_by(tab, () => {
    for _ in 0..2 { tap(tab, vec2(188, 60)) }
  })

  expect tipped == 10 and tab.has_text(css(".story h2"), "Black basalt")
}

test "a tap on a cliff draws a new stripe on the ice below it, which a new valley doesn't have" {
  set_time_limit(48m)
  tab = open_exhibit()
  wait(200ms)
  expect not colors_along(tab, vec2(42, 64), vec2(42, 72)).any(is_pink)

  tap(tab, vec2(22, 69))
  tab.click("Fast")
  skip(tab, 3s)
  expect colors_along(tab, vec2(42, 64), vec2(42, 72)).any(is_pink)

  tab.click("Pause")
  tab.click("New valley")
  tab.click("Cancel")
  skip(tab, 300ms)
  expect not tab.is_visible("Year 102")
  expect colors_along(tab, vec2(42, 64), vec2(42, 72)).any(is_pink)

  tab.click("New valley")
  tab.click("Start")
  wait(300ms)
  expect tab.is_visible("Year 102")
  expect not colors_along(tab, vec2(42, 64), vec2(42, 72)).any(is_pink)
}

test "the page warns at 180,000 boulders and at 200,000, and keeps them all until a new valley" {
  set_time_limit(48m)
  tab = open_paused()
  var x: F32 = 188
  move_mouse(tab, vec2(x, 60))
  tab.pointer_down()
  scribble(tab, edit x, 100)

  scribble(tab, edit x, 179_999 - boulder_count(tab))
  expect boulder_count(tab) == 179_999 and tab.count(css(".warning")) == 0
  scribble(tab, edit x, 1)
  expect boulder_count(tab) == 180_000
  stopped = "The cliffs have stopped crumbling. Tip the last of their rock, or start a new valley."
  expect tab.texts(css(".warning")) == [stopped]

  scribble(tab, edit x, 19_999)
  expect boulder_count(tab) == 199_999 and tab.texts(css(".warning")) == [stopped]
  scribble(tab, edit x, 50)
  tab.pointer_up()
  expect boulder_count(tab) == 200_000
  expect tab.texts(css(".warning"))
    == ["The cliffs have no rock left. Start a new valley for more."]

  tab.resize(390, 800)
  expect not tab.overflows_horizontally(css(".panel"))
  expect not tab.bounding_box(css(".dock")).overlaps(tab.bounding_box(css(".readout")))
  tab.resize(960, 600)

  // A full valley still runs, and its boulders can still be touched.
  tab.click("Play")
  wait(1s)
  expect tab.is_visible("Year 103")
  tap(tab, vec2(188, 60))
  wait(100ms)
  expect boulder_count(tab) == 200_000 and tab.has_text(css(".story h2"), "Rose quartz")

  start_new_valley(tab)
  expect boulder_count(tab) < 3000
  expect tab.count(css(".warning")) == 0 and tab.count(css(".story")) == 0
}
