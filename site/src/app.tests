import shading { vec2 }
import test_tabs { BrowserTab, becomes_true, css, wait }
import ./visits/helpers/actions {
  drag, glance, leave, move_mouse, open_exhibit, open_paused, open_scribbled, place_under,
  press_times, read_card, skip, swipe, tap,
}
import ./visits/helpers/colors {
  color_of, colors_along, is_blue, is_ice, is_pink, is_red, is_route, is_water,
}
import ./visits/helpers/readings {
  boulder_count, crowded_sizes, numbers_in, open_cards, pressed, signs, with_ridges, year,
}

with test_tabs

test "the readout shows a shrinking glacier flowing forward, until the climate is made colder" {
  set_time_limit(48m)
  tab = open_exhibit()
  wait(200ms)
  expect tab.is_visible("Year 102") and tab.is_visible("+0.7 °C")
  expect tab.is_visible("The glacier is shrinking, but its ice still flows forward.")
  expect tab.texts(css(".speeds dt")) == ["The ice moves forward", "The tip melts back"]
  [ice, boulders] =
    tab.texts(css(".account")).map(line => numbers_in(line)) else panic("two accounts")
  expect tab.texts(css(".speeds dd")) == ["132 m a year", "54 m a year"]
  expect 1000 < boulders[0] < boulders[1]
  expect ice[0] - ice[1] == ice[2] > 500
  expect boulders[0] + boulders[1] == boulders[2] > 2500
  expect not colors_along(tab, vec2(167, 64), vec2(167, 68)).any(is_ice)

  tab.type("Climate", "-2")
  tab.click("Fast")
  skip(tab, 4s)
  expect tab.is_visible("−2.0 °C") and not tab.is_checked("Auto")
  expect tab.is_visible("The glacier is growing, and sweeps up any rock in its way.")
  expect tab.texts(css(".speeds dt")) == ["The ice moves forward", "The tip moves forward"]
  expect colors_along(tab, vec2(167, 64), vec2(167, 68)).any(is_ice)
}

test "a line of snow from the tip moves its sign, and leaves the headline and the speeds alone" {
  set_time_limit(48m)
  tab = open_paused()
  (before, dot) = (tab.texts(css(".headline, .speeds")), tab.bounding_boxes(css(".sign .dot"))[0])
  tab.click("Snow")
  drag(tab, vec2(163, 57), vec2(178, 57.5))
  wait(400ms)
  expect tab.bounding_boxes(css(".sign .dot"))[0].x > dot.x + 65.0
  expect tab.texts(css(".headline, .speeds")) == before
}

test "without a GPU, the page says what it needs" {
  set_time_limit(48m)
  tab = test_tabs.open_tab("/")
  expect tab.is_visible("This page needs WebGPU.")
}

test "on a phone the glacier flows down the screen, and the panels fit" {
  set_time_limit(48m)
  tab = open_exhibit(width: 390, height: 800)
  wait(200ms)
  expect is_ice(tab.color_at(css("canvas"), 237.0, 70.0))
  expect is_water(tab.color_at(css("canvas"), 202.0, 665.0))
  across = List.filled_by(60, k => tab.color_at(css("canvas"), 258.0 - F64(k), 294.0))
  expect (across.find_where(is_red) else 99) < (across.find_where(is_blue) else 0)
  expect not tab.overflows_horizontally(css(".panel"))
  expect tab.bounding_boxes(css(".panel")).all(box => box.x >= 0.0 and box.x + box.width <= 390.0)

  tab.finger_down(css("canvas"), 174.0, 591.0)
  tab.finger_up()
  skip(tab, 1s)
  expect List.filled_by(30, k => tab.color_at(css("canvas"), 205.0 + F64(k), 294.0)).any(is_route)
}

test "each speed passes its own number of years, and Auto takes the climate back" {
  set_time_limit(48m)
  tab = open_exhibit()
  tab.set_gpu_drawing(false)
  wait(200ms)
  tab.type("Climate", "3")
  tab.click("Pause")
  wait(400ms)
  for (pace, time, years) in [("Slow", 2s, 1), ("Play", 1200ms, 2), ("Fast", 1s, 5)] {
    before = year(tab)
    tab.click(pace)
    wait(time)
    tab.click("Pause")
    wait(400ms)
    expect year(tab) == before + years
  }

  expect tab.is_visible("+3.0 °C")
  tab.click("Auto")
  wait(1s)
  expect year(tab) == 110 and tab.is_visible("+1.1 °C")
}

// A hidden tab gets no frames, so the exhibit never sees the time when it had no GPU.
test "the valley survives a GPU that goes and comes back while the screen is asleep" {
  set_time_limit(48m)
  tab = open_exhibit()
  tab.set_gpu_drawing(false)
  wait(200ms)
  tab.hide()
  tab.lose_gpu(missing_for: 1s)
  wait(5s)
  tab.show()
  skip(tab, 1s)
  expect year(tab) > 102 and is_ice(color_of(tab, vec2(20, 48)))
}

test "the valley runs on and is drawn, however a sleep overlaps the loss of the GPU" {
  set_time_limit(48m)
  sleeps_first = each(true, false)
  tab = open_exhibit()
  tab.set_gpu_drawing(false)
  wait(200ms)
  for wakes_first in [true, false] {
    before = year(tab)
    tab.set_gpu_drawing(false)
    if sleeps_first { tab.hide() }
    tab.lose_gpu(missing_for: 1s)
    wait(500ms)
    if not sleeps_first { tab.hide() }
    if wakes_first { tab.show() }
    wait(2s)
    if not wakes_first { tab.show() }
    skip(tab, 1s)
    expect year(tab) > before and is_ice(color_of(tab, vec2(20, 48)))
  }
}

test "a swipe only tips rubble while there's a picture to aim at" {
  set_time_limit(48m)
  tab = open_exhibit()
  tab.set_gpu_drawing(false)
  expect tab.is_visible("A hundred years of snow are falling…")
  swipe(tab)
  wait(600ms)
  at_first = boulder_count(tab)

  // The page first waits for a lost GPU, and then says that it has none.
  tab.click("Pause")
  tab.lose_gpu(missing_for: 3s)
  for time in [500ms, 2s] {
    wait(time)
    swipe(tab)
  }

  expect tab.is_visible("This page needs WebGPU.")
  wait(2s)
  expect [at_first, boulder_count(tab)].all(count => count < 3000)

  swipe(tab)
  wait(400ms)
  expect boulder_count(tab) > 3500
}

test "a glacier that the map's edge has stopped isn't said to be building a ridge" {
  set_time_limit(48m)
  tab = open_exhibit()
  tab.set_gpu_drawing(false)
  wait(200ms)
  tab.type("Climate", "-2")
  tab.click("Fast")
  tab.click("Snow")
  for _ in 0..5 {
    move_mouse(tab, vec2(190, 58))
    tab.pointer_down()
    move_mouse(tab, vec2(130, 58))
    tab.pointer_up()
    wait(1s)
  }

  expect tab.texts(css(".speeds dt")) == ["The ice moves forward", "The tip is still"]
  expect tab.texts(css(".headline"))
    == ["The glacier has reached the map's edge, and can go no farther."]
}

test "no panel or sign covers another or is cut off, in a window of any usual shape" {
  set_time_limit(48m)
  tab = open_exhibit()
  tab.set_gpu_drawing(false)
  wait(200ms)
  tab.click("Pause")
  tap(tab, vec2(169, 66))
  wait(100ms)

  expect tab.count(css(".panel")) == 3 and crowded_sizes(tab, with_signs: true) == []

  tab.resize(960, 600)
  wait(100ms)
  _ = read_card(tab, "Ridge, year 98")
  expect crowded_sizes(tab, with_signs: true) == []
}

// ## Left alone

fn notice(tab: BrowserTab) -> Text? { tab.texts(css(".countdown")).first() }

test "after two minutes without use the controls go back to how they opened, in the same valley" {
  set_time_limit(48m)
  tab = open_exhibit()
  tab.set_gpu_drawing(false)
  wait(200ms)
  tap(tab, vec2(188, 60))
  tap(tab, vec2(169, 66))
  tab.click("Zoom in")
  tab.type("Climate", "3")
  tab.click("Blue slate")
  tab.click("Snow")
  tab.click("Signs")
  tab.click("Fast")
  wait(1s)
  tab.click("Pause")
  leave(tab, 119s)
  (paused_in, count) = (year(tab), boulder_count(tab))
  expect paused_in == 107 and pressed(tab) == ["Pause", "Snow"]
  expect tab.is_visible("+3.0 °C") and not tab.is_checked("Auto")
  expect tab.is_enabled("Zoom out") and tab.count(css(".story")) == 1
  expect signs(tab) == []

  wait(2s)
  expect pressed(tab) == ["Play", "Rubble", "Rose quartz"]
  expect tab.is_visible("+1.1 °C") and tab.is_checked("Auto")
  expect tab.is_disabled("Zoom out") and tab.count(css(".story")) == 0
  expect tab.is_checked("Signs") and signs(tab) == with_ridges([55, 98])
  expect paused_in < year(tab) <= paused_in + 2 and boulder_count(tab) > count
  expect notice(tab) is none

  // The whole map is in sight again, with the pink rubble in its lake.
  skip(tab, 100ms)
  expect colors_along(tab, vec2(187, 60), vec2(189, 60)).any(is_pink)
}

test "a question that's left open is canceled, and the same valley plays on" {
  set_time_limit(48m)
  tab = open_paused()
  swipe(tab)
  tab.click("New valley")
  leave(tab, 119s)
  expect tab.is_visible("Start a new valley?")

  wait(2s)
  expect not tab.is_visible("Start a new valley?")
  expect pressed(tab)[0] == "Play" and year(tab) > 102 and boulder_count(tab) > 3500

  // It can still be asked again.
  tab.click("New valley")
  expect tab.is_visible("Start a new valley?")
}

// Each use comes 61 seconds after the last, so the page would be playing if it had missed one.
test "any press, scroll or key is use, on the map, a panel or a question, but hovering isn't" {
  set_time_limit(48m)
  tab = open_paused()
  for step in 0..6 {
    leave(tab, 61s)
    expect pressed(tab)[0] == "Pause"
    match step {
      0 => tab.scroll_by(css(".readout"), 0.0, 50.0)
      1 => {
        tab.hover("Zoom out")
        tab.pointer_down()
        tab.pointer_up()
      }
      2 => tab.type("Climate", "3")
      3 => tab.click("New valley")
      4 => tab.press("a")
      else => tab.hover("Cancel")
    }
  }

  leave(tab, 60s)
  expect pressed(tab)[0] == "Play"
}

test "use goes on while a finger slides and stays on a panel, or a key is held" {
  set_time_limit(48m)
  tab = open_paused()
  tab.finger_down(css(".readout"), 100.0, 20.0)
  tab.finger_move(css(".readout"), 100.0, 90.0)
  leave(tab, 122s)
  expect pressed(tab)[0] == "Pause"

  // The key goes down as "A" and comes up as "a".
  tab.key_down("shift")
  tab.key_down("a")
  tab.key_up("shift")
  tab.finger_up()
  leave(tab, 122s)
  tab.key_up("a")
  leave(tab, 119s)
  expect pressed(tab)[0] == "Pause"
  wait(2s)
  expect pressed(tab)[0] == "Play"
}

fn counting(seconds: Int) -> Text {
  "A new valley starts in {seconds} seconds. Touch to keep this one."
}

test "a full valley that's left alone counts down, and then a new one starts" {
  set_time_limit(48m)
  tab = open_scribbled(180_000)
  leave(tab, 119s)
  expect notice(tab) is none
  wait(1500ms)
  expect notice(tab) == counting(15)
  wait(1s)
  expect notice(tab) == counting(14)
  leave(tab, 13s)
  expect notice(tab) == "A new valley starts in 1 second. Touch to keep this one."
  expect boulder_count(tab) >= 180_000 and tab.count(css(".warning")) == 1

  wait(1500ms)
  expect 102 <= year(tab) <= 103 and boulder_count(tab) < 3000 and pressed(tab)[0] == "Play"
  expect notice(tab) is none and tab.count(css(".warning")) == 0
}

test "any use of a full valley removes the notice, and starts the two minutes again" {
  set_time_limit(48m)
  tab = open_scribbled(180_000)
  leave(tab, 130s)
  expect notice(tab) is not none
  tab.click("Snow")
  expect notice(tab) is none and pressed(tab) == ["Play", "Snow"]

  tab.click("Pause")
  leave(tab, 119s)
  expect notice(tab) is none
  wait(1500ms)
  expect notice(tab) == counting(15)

  // A touch on the notice itself reaches the map, and chooses the boulder that's there.
  tap(tab, vec2(50, 60))
  expect notice(tab) is none
  leave(tab, 16s)
  expect boulder_count(tab) >= 180_000 and tab.count(css(".story")) == 1
}

// It's 100 short, since the 10,000 of a valley that has 170,000 would take too long to draw.
test "an unattended valley that the cliffs make full counts down at once, clear of the panels" {
  set_time_limit(48m)
  tab = open_scribbled(179_900)
  leave(tab, 121s)
  expect pressed(tab)[0] == "Play" and notice(tab) is none and boulder_count(tab) < 180_000
  expect becomes_true(2s, () => boulder_count(tab) >= 180_000)
  wait(100ms)
  expect notice(tab) == counting(15)
  expect tab.bounding_box(css(".countdown b")).height > 36.0
  expect tab.count(css(".warning")) == 1 and crowded_sizes(tab) == []

  // The dock stays put as the notice goes, or it would move out from under the press.
  tab.resize(390, 800)
  dock = tab.bounding_box(css(".dock"))
  tab.press("a")
  expect notice(tab) is none and tab.bounding_box(css(".dock")) == dock
}

test "a full valley's time stands still while a finger is held or there's no picture" {
  set_time_limit(48m)
  tab = open_scribbled(180_000)
  tab.finger_down(css("canvas"), 60.0, 450.0)
  leave(tab, 3m)
  expect notice(tab) is none and pressed(tab)[0] == "Pause"
  tab.cancel_touch()

  leave(tab, 60s)
  go_dark(tab)
  leave(tab, 57s)
  expect notice(tab) is none and pressed(tab)[0] == "Pause"

  expect becomes_true(4s, () => notice(tab) is not none)
  wait(500ms)
  go_dark(tab)
  expect notice(tab) is some(text) and numbers_in(text)[0] >= 13
  leave(tab, 12s)
  expect notice(tab) is not none and boulder_count(tab) >= 180_000
  wait(3s)
  expect notice(tab) is none and boulder_count(tab) < 3000
}

// Hides the page for ten minutes, and then takes its GPU for ten more.
fn go_dark(tab: BrowserTab) {
  tab.hide()
  wait(10m)
  tab.show()
  wait(200ms)
  tab.lose_gpu(missing_for: 10m)
  leave(tab, 10m)
  expect becomes_true(3s, () => tab.count(css(".dock")) == 1)
}

// ## Signs

// Runs a paused valley on to a year, and pauses it again.
fn go_to(tab: BrowserTab, goal: Int) {
  time = 200ms * (goal - year(tab))
  tab.click("Fast")
  wait(time)
  tab.click("Pause")
  wait(400ms)
  expect year(tab) == goal
}

// The signs, in a look with the switch on.
fn peek(tab: BrowserTab) -> List<Text> {
  expect signs(tab) == []
  tab.click("Signs")
  wait(100ms)
  seen = signs(tab)
  tab.click("Signs")
  wait(100ms)
  seen
}

test "ridges' signs come and go with the ice, even while they're switched off" {
  set_time_limit(48m)
  tab = open_paused(width: 1280, height: 720)
  expect signs(tab) == ["Tip", "Snow line", "Stripe", "Ridge, year 55", "Ridge, year 98"]
  go_to(tab, 150)
  expect tab.has_text(css(".headline"), "The tip has paused")
    and signs(tab) == with_ridges([55, 98])
  go_to(tab, 210)
  expect signs(tab) == with_ridges([55, 98, 153, 200])
  expect read_card(tab, "Ridge, year 153").contains("The ice left it 57 years ago.")
  tab.click("Close the card")
  go_to(tab, 260)
  expect signs(tab) == with_ridges([55, 98, 153]) and open_cards(tab) == []
  expect read_card(tab, "Ridge, year 153").contains("The ice left it 107 years ago.")
  go_to(tab, 270)
  expect signs(tab) == with_ridges([55, 98]) and open_cards(tab) == []

  tab.click("Signs")
  go_to(tab, 290)
  expect peek(tab) == with_ridges([55])
  go_to(tab, 360)
  expect peek(tab) == with_ridges([55, 312, 348])
  tab.click("New valley")
  tab.click("Start")
  wait(400ms)
  expect peek(tab) == with_ridges([55, 98])
}

// Whether the signs' dots are on these pixels, give or take one.
fn has_dots_on(tab: BrowserTab, pixels: [(Int, Int)]) -> Bool {
  dots = tab.bounding_boxes(css(".sign .dot"))
  dots.size == signs(tab).size and pixels.all(((x, y)) => dots.any(dot => {
    (dot.x + 5.0 - F64(x)).abs() <= 1.0 and (dot.y + 5.0 - F64(y)).abs() <= 1.0
  }))
}

// The tip is at (165.6, 57.0), and the ridges are at (169.6, 57.2) and (180.6, 57.7).
test "the signs point at their places as the view is zoomed, panned and turned" {
  set_time_limit(48m)
  tab = open_paused()
  wait(2s)
  expect has_dots_on(tab, [(828, 285), (848, 286), (903, 288)])
  boards = tab.bounding_boxes(css(".board"))
  wait(1s)
  expect tab.bounding_boxes(css(".board")) == boards

  tab.click("Zoom in")
  wait(100ms)
  expect signs(tab) == ["Snow line", "Stripe"]
  tab.click("Look")
  move_mouse(tab, vec2(150, 60))
  tab.pointer_down()
  move_mouse(tab, vec2(10, 60))
  tab.pointer_up()
  wait(100ms)
  expect has_dots_on(tab, [(696, 270), (736, 272), (846, 277)]) and not signs(tab).has("Snow line")

  tab.click("Show all")
  tab.resize(390, 800)
  wait(100ms)
  expect signs(tab) == with_ridges([55, 98])
    and has_dots_on(tab, [(205, 580), (205, 594), (203, 632)])
  expect tab.bounding_boxes(css(".board")).all(board => board.width > board.height)
}

// The green in 25 rows of 21 pixels, from just south of a pixel. Signs stand to the north.
fn greens_below(tab: BrowserTab, x: F64, y: F64) -> List<List<Int>> {
  glance(tab)
  List.filled_by(25, row => List.filled_by(21, column => {
    Int(tab.color_at(css("canvas"), x - 14.0 + F64(column), y + 7.0 + F64(row)).g)
  }))
}

test "a thin dashed line runs from the Snow line sign's dot, until Signs is switched off" {
  set_time_limit(48m)
  tab = open_paused()
  for goal in [102, 210] {
    if goal > year(tab) { go_to(tab, goal) }
    wait(3s)
    dot = tab.bounding_boxes(css(".sign .dot"))[1]
    shown = greens_below(tab, dot.x + 5.0, dot.y + 5.0)
    tab.click("Signs")
    hidden = greens_below(tab, dot.x + 5.0, dot.y + 5.0)
    tab.click("Signs")

    // In each row, how far east of the dot the pixels are that the line darkens.
    inked = List.filled_by(
      25,
      row => List
        .filled_by(21, column => column - 14)
        .filter(east => shown[row][east + 14] < hidden[row][east + 14] * 2 / 3),
    )
    dashes = List.filled_by(24, row => inked[row].is_empty() and not inked[row + 1].is_empty())
    expect dashes.count(is_start => is_start) >= 2 and inked.all(row => row.size <= 3)
    expect inked[..6].any(row => row.any(east => east.abs() <= 4))
  }
}

// ## Cards

test "a touch on a sign opens its card in place of a story, and does nothing to the valley" {
  set_time_limit(48m)
  tab = open_paused()
  (north, south, before) = (vec2(84, 42), vec2(84, 58), boulder_count(tab))
  tap(tab, vec2(169, 66))
  wait(1s)
  skip(tab, 100ms)
  expect tab.count(css(".story")) == 1 and colors_along(tab, north, south).any(is_route)
  expect read_card(tab, "Stripe").ends_with("Glaciologists call it a medial moraine.")
  expect not colors_along(tab, north, south).any(is_route)

  tab.set_gpu_drawing(false)
  tab.click("Snow")
  expect read_card(tab, "Tip").ends_with("Glaciologists call this end the terminus.")
  tab.click("Look")
  expect read_card(tab, "Snow line").ends_with("Glaciologists call this the equilibrium line.")
  tab.click("Rubble")
  tab.tap(css(".sign.ridge:last-child .dot"))
  wait(400ms)
  expect open_cards(tab) == ["Ridge, year 98"] and boulder_count(tab) == before
  expect tab.has_text(
    css(".sign-card"),
    "left it 4 years ago. Glaciologists call this an end moraine.",
  )

  tap(tab, vec2(169, 66))
  wait(100ms)
  expect tab.count(css(".story")) == 1 and open_cards(tab).size == 1

  // The wheel still reaches the map.
  tab.scroll_by("Stripe", 0.0, -100.0)
  expect tab.is_enabled("Zoom out")
}

test "a sign opens by Tab and Enter, or under the crosshair" {
  set_time_limit(48m)
  tab = open_paused()
  before = boulder_count(tab)
  tab.focus(css("canvas"))
  press_times(tab, "tab", 3)
  tab.press("enter")
  wait(100ms)
  expect open_cards(tab) == ["Stripe"] and tab.is_focused("Stripe")
  tab.press("escape")
  wait(100ms)
  expect open_cards(tab) == []

  // The crosshair starts at (96, 60), and each arrow moves it two cells.
  away = (place_under(tab, "Tip") - vec2(96, 60)) / 2
  tab.focus(css("canvas"))
  press_times(tab, "right", away.x.round().to_int_clamped())
  press_times(tab, if away.y < 0 { "up" } else { "down" }, away.y.abs().round().to_int_clamped())
  tab.press("space")
  wait(400ms)
  expect open_cards(tab) == ["Tip"] and boulder_count(tab) == before
}

test "a card closes with the switch, with a new valley, and when the page is left alone" {
  set_time_limit(48m)
  tab = open_paused()
  _ = read_card(tab, "Tip")
  for _ in 0..2 { tab.click("Signs") }
  wait(100ms)
  expect open_cards(tab) == []

  // Nor can a finger that was already on a sign open one afterward.
  tab.finger_down("Tip", 20.0, 12.0)
  tab.press_in("Signs", "space")
  wait(100ms)
  tab.finger_up()
  wait(100ms)
  expect open_cards(tab) == [] and signs(tab) == []
  tab.click("Signs")
  wait(100ms)

  // It stays while its place is only out of view.
  _ = read_card(tab, "Ridge, year 55")
  tab.click("Zoom in")
  wait(100ms)
  expect open_cards(tab) == ["Ridge, year 55"] and not signs(tab).has("Ridge, year 55")
  tab.click("New valley")
  tab.click("Start")
  wait(400ms)
  expect open_cards(tab) == []

  _ = read_card(tab, "Stripe")
  leave(tab, 119s)
  expect open_cards(tab) == ["Stripe"]
  wait(2s)
  expect open_cards(tab) == []
}

// ## The tour

test "the tour opens each sign's card and then a riding boulder's story, until there's any use" {
  set_time_limit(48m)
  tab = open_paused()
  tab.click("Signs")
  leave(tab, 121s)
  expect signs(tab) == with_ridges([55, 98]) and open_cards(tab) == []
  leave(tab, 13s)
  expect open_cards(tab) == []
  wait(2s)

  // These are at 2:16, 2:31 and so on. The ridge of year 200 is gone again before its turn comes.
  for title in with_ridges([55, 98, 153]) {
    expect open_cards(tab) == [title]
    wait(15s)
  }

  story = tab.texts(css(".story p"))[0]
  kilometers = story.split(' ').list().filter_map(word => word.to_float())[0]
  expect story.ends_with("is still riding the ice.") and kilometers >= 1.0
  expect open_cards(tab).size == 1
  leave(tab, 15s)
  expect open_cards(tab) == ["Tip"]
  leave(tab, 15s)

  tab.press("a")
  leave(tab, 119s)
  expect open_cards(tab) == ["Snow line"]
  leave(tab, 15s)
  expect open_cards(tab) == []
  wait(2s)
  expect open_cards(tab) == ["Tip"]
}

test "a countdown stops the tour and closes its card, and the tour starts over in the new valley" {
  set_time_limit(48m)
  tab = open_scribbled(179_740)
  leave(tab, 121s)
  leave(tab, 15s)
  expect open_cards(tab) == ["Tip"] and notice(tab) is none

  expect becomes_true(3s, () => notice(tab) is not none)
  expect notice(tab) == counting(15) and open_cards(tab) == []
  expect crowded_sizes(tab, with_signs: true) == []
  tab.resize(960, 600)

  // Trying the sizes took 5 seconds. This passes 2:30, when the tour would have gone on.
  leave(tab, 9s)
  expect notice(tab) is not none and open_cards(tab) == []
  wait(2s)
  expect boulder_count(tab) < 3000 and open_cards(tab) == []
  leave(tab, 13s)
  expect open_cards(tab) == ["Tip"]
}

// ## The page's own size

// ## Boulders in a heap

// ## Strokes
