// Pinches, drags and buttons zoom and pan the map, and never the page.
import shading { vec2 }
import test_tabs { BrowserTab, css, wait }
import ./helpers/actions { drag, move_mouse, open_exhibit, open_paused, read_card, tap }
import ./helpers/colors { color_of, colors_along, is_water }
import ./helpers/readings { open_cards, pressed, scale_bar, signs, tipped_by }

with test_tabs

// ## The map

test "zooming and panning move the map under the pointer, and tip no rubble" {
  set_time_limit(48m)
  tab = open_exhibit()
  wait(200ms)
  tab.click("Pause")
  wait(300ms)
  accounts = tab.texts(css(".account"))
  tab.click("Zoom in")
  wait(100ms)
  expect not is_water(color_of(tab, vec2(190, 70)))

  tab.click("Look")
  drag(tab, vec2(150, 60), vec2(10, 60))
  wait(300ms)

  // The lake is now twice as wide as it was.
  expect colors_along(tab, vec2(179, 70), vec2(191, 70)).all(is_water)
  expect tab.texts(css(".account")) == accounts
}

test "two fingers pinch the map, and tip no rubble" {
  set_time_limit(48m)
  tab = open_paused(width: 390, height: 800)
  accounts = tab.texts(css(".account"))
  tab.finger_down(css("canvas"), 60.0, 450.0)
  wait(100ms)
  tab.finger_down(css("canvas"), 120.0, 450.0, finger: 2)
  wait(400ms)
  expect tab.is_disabled("Zoom out")

  tab.finger_move(css("canvas"), 240.0, 450.0, finger: 2)
  tab.finger_up(finger: 2)
  tab.finger_move(css("canvas"), 90.0, 450.0)
  tab.finger_up()
  wait(400ms)
  expect tab.is_enabled("Zoom out") and tab.texts(css(".account")) == accounts
}

test "a pinch or a pan may begin on a sign, and a long press opens its card" {
  set_time_limit(48m)
  tab = open_paused()
  wait(2s)
  pressed = tipped_by(tab, () => {
    tab.finger_down("Tip", 20.0, 12.0)
    wait(2s)
    tab.finger_up()
  })

  expect pressed == 0 and open_cards(tab) == ["Tip"]

  pinched = tipped_by(tab, () => {
    tab.finger_down(css("canvas"), 560.0, 400.0)
    tab.finger_down("Stripe", 20.0, 12.0, finger: 2)
    for finger in [1, 2] { tab.finger_up(finger: finger) }
    tab.finger_down("Stripe", 20.0, 12.0)
    tab.finger_down(css("canvas"), 560.0, 400.0, finger: 2)
    tab.finger_move(css("canvas"), 620.0, 440.0, finger: 2)
    tab.finger_up(finger: 2)
    tab.finger_up()
  })

  expect pinched == 0 and tab.is_enabled("Zoom out") and open_cards(tab) == ["Tip"]

  // After a pan from a sign, the next touch is still a single finger.
  panned_and_tapped = tipped_by(tab, () => {
    tab.click("Look")
    tab.hover("Snow line")
    tab.pointer_down()
    move_mouse(tab, vec2(0, 60))
    wait(100ms)
    tab.pointer_up()
    expect signs(tab).has("Ridge, year 55") and open_cards(tab) == ["Tip"]
    tab.click("Signs")
    tab.click("Rubble")
    tab.finger_down(css("canvas"), 400.0, 40.0)
    tab.finger_up()
  })

  expect panned_and_tapped == 10
}

test "the scale bar is true at each zoom and window size" {
  set_time_limit(48m)
  tab = open_paused()
  expect scale_bar(tab) == ("1 km", 100)
  for _ in 0..2 { tab.click("Zoom in") }
  expect tab.is_disabled("Zoom in") and scale_bar(tab) == ("200 m", 80)

  // The map's 9,600 meters run down the 672 pixels that are above the dock.
  tab.click("Show all")
  tab.resize(390, 800)
  wait(100ms)
  expect scale_bar(tab) == ("1 km", 70)
  tab.resize(1280, 720)
  wait(100ms)
  expect scale_bar(tab) == ("500 m", 67)
}

// ## The page's own size

// Spreads two fingers from 80 pixels apart to 300, around a pixel of the window, and says whether
// the page grew, either while they were down or afterward. They stop at the window's sides.
fn pinch_zooms_page(tab: BrowserTab, x: F64, y: F64) -> Bool {
  usual = tab.bounding_box(css("html"))

  // An open question's backdrop covers the window.
  top = css(if tab.count(css("dialog[open]")) > 0 { "dialog" } else { "html" })
  corner = tab.bounding_box(top)
  for (finger, way) in [(1, -1.0), (2, 1.0)] {
    start = (x + way * 40.0).clamp(1.0, usual.width - 1.0)
    tab.finger_down(top, start - corner.x, y - corner.y, finger: finger)
  }

  for (finger, way) in [(1, -1.0), (2, 1.0)] {
    end = (x + way * 150.0).clamp(1.0, usual.width - 1.0)
    tab.finger_move(top, end - corner.x, y - corner.y, finger: finger)
  }

  held = tab.bounding_box(css("html"))
  for finger in [1, 2] { tab.finger_up(finger: finger) }
  held != usual or tab.bounding_box(css("html")) != usual
}

test "a pinch on the readout leaves the page at its usual size" {
  set_time_limit(48m)
  expect not pinch_zooms_page(open_paused(), 754.0, 80.0)
}

// Pinches the middle of each thing that's showing, and a grid of places that takes in the gaps
// between them. Returns the pixels at which that zoomed the page.
fn pinches_that_zoom_page(tab: BrowserTab) -> List<(F64, F64)> {
  page = tab.bounding_box(css("html"))
  things = tab.bounding_boxes(css(".panel, .zoomer, dialog, input, .board"))
  middles = things.map(box => (box.x + box.width / 2.0, box.y + box.height / 2.0))
  across = [0.1, 0.5, 0.9].flat_map(
    right => [0.01, 0.5, 0.99].map(down => (page.width * right, page.height * down))
  )

  (middles + across).filter(((x, y)) => pinch_zooms_page(tab, x, y))
}

test "no pinch zooms the page, wherever it lands and whatever is open" {
  set_time_limit(48m)
  (width, height) = each((960, 600), (768, 1024))
  tab = open_paused()
  tap(tab, vec2(169, 66))
  wait(100ms)
  tab.resize(width, height)
  wait(100ms)
  expect tab.count(css(".story")) == 1
  with_story = pinches_that_zoom_page(tab)

  tab.click("Show all")
  wait(100ms)
  _ = read_card(tab, "Stripe")
  with_card = pinches_that_zoom_page(tab)

  tab.click("New valley")
  with_question = pinches_that_zoom_page(tab)
  expect tab.is_visible("Start a new valley?")
  expect with_story + with_card + with_question == []
}

test "a finger still slides the climate, and presses buttons on the dock and the question" {
  set_time_limit(48m)
  tab = open_paused()
  slider = tab.bounding_box("Climate")
  tab.finger_down("Climate", slider.width * 0.45, slider.height / 2.0)
  tab.finger_move("Climate", slider.width, slider.height / 2.0)
  tab.finger_up()
  expect tab.is_visible("+4.0 °C")

  for button in ["Snow", "New valley", "Start"] { tab.tap(button) }
  wait(400ms)
  expect pressed(tab) == ["Pause", "Snow"] and tab.is_checked("Auto")
}
