// The signs on the map, and the dashed snow line.
import shading { vec2 }
import test_tabs { BrowserTab, css, wait }
import ./helpers/actions { drag, glance, open_paused, read_card, start_new_valley }
import ./helpers/readings { open_cards, signs, with_ridges, year }

with test_tabs

// Runs a paused valley on to a year, and pauses it again.
fn go_to(tab: BrowserTab, goal: Int) {
  time = 200ms * (goal - year(tab))
  tab.click("Fast")
  wait(time)
  tab.click("Pause")
  wait(400ms)
  expect year(tab) == goal
}

// ## Which signs there are

// The signs, in a look with the switch on.
fn peek(tab: BrowserTab) -> List<Text> {
  expect signs(tab) == []
  tab.click("Signs")
  wait(100ms)
  seen = signs(tab)
  tab.click("Signs")
  wait(100ms)
  seen
}

test "ridges' signs come and go with the ice, even while they're switched off" {
  set_time_limit(48m)
  tab = open_paused(width: 1280, height: 720)
  expect signs(tab) == ["Tip", "Snow line", "Stripe", "Ridge, year 55", "Ridge, year 98"]
  go_to(tab, 150)
  expect tab.has_text(css(".headline"), "The tip has paused")
    and signs(tab) == with_ridges([55, 98])
  go_to(tab, 210)
  expect signs(tab) == with_ridges([55, 98, 153, 200])
  expect read_card(tab, "Ridge, year 153").contains("The ice left it 57 years ago.")
  tab.click("Close the card")
  go_to(tab, 260)
  expect signs(tab) == with_ridges([55, 98, 153]) and open_cards(tab) == []
  expect read_card(tab, "Ridge, year 153").contains("The ice left it 107 years ago.")
  go_to(tab, 270)
  expect signs(tab) == with_ridges([55, 98]) and open_cards(tab) == []

  tab.click("Signs")
  go_to(tab, 290)
  expect peek(tab) == with_ridges([55])
  go_to(tab, 360)
  expect peek(tab) == with_ridges([55, 312, 348])
  start_new_valley(tab)
  expect peek(tab) == with_ridges([55, 98])
}

// ## Where they point

// Whether the signs' dots are on these pixels, give or take one.
fn has_dots_on(tab: BrowserTab, pixels: [(Int, Int)]) -> Bool {
  dots = tab.bounding_boxes(css(".sign .dot"))
  dots.size == signs(tab).size and pixels.all(((x, y)) => dots.any(dot => {
    (dot.x + 5.0 - F64(x)).abs() <= 1.0 and (dot.y + 5.0 - F64(y)).abs() <= 1.0
  }))
}

// The tip is at (165.6, 57.0), and the ridges are at (169.6, 57.2) and (180.6, 57.7).
test "the signs point at their places as the view is zoomed, panned and turned" {
  set_time_limit(48m)
  tab = open_paused()
  wait(2s)
  expect has_dots_on(tab, [(828, 285), (848, 286), (903, 288)])
  boards = tab.bounding_boxes(css(".board"))
  wait(1s)
  expect tab.bounding_boxes(css(".board")) == boards

  tab.click("Zoom in")
  wait(100ms)
  expect signs(tab) == ["Snow line", "Stripe"]
  tab.click("Look")
  drag(tab, vec2(150, 60), vec2(10, 60))
  wait(100ms)
  expect has_dots_on(tab, [(696, 270), (736, 272), (846, 277)]) and not signs(tab).has("Snow line")

  tab.click("Show all")
  tab.resize(390, 800)
  wait(100ms)
  expect signs(tab) == with_ridges([55, 98])
    and has_dots_on(tab, [(205, 580), (205, 594), (203, 632)])
  expect tab.bounding_boxes(css(".board")).all(board => board.width > board.height)
}

// ## The snow line

// The green in 25 rows of 21 pixels, from just south of a pixel. Signs stand to the north.
fn greens_below(tab: BrowserTab, x: F64, y: F64) -> List<List<Int>> {
  glance(tab)
  List.filled_by(25, row => List.filled_by(21, column => {
    Int(tab.color_at(css("canvas"), x - 14.0 + F64(column), y + 7.0 + F64(row)).g)
  }))
}

test "a thin dashed line runs from the Snow line sign's dot, until Signs is switched off" {
  set_time_limit(48m)
  tab = open_paused()
  for goal in [102, 210] {
    if goal > year(tab) { go_to(tab, goal) }
    wait(3s)
    dot = tab.bounding_boxes(css(".sign .dot"))[1]
    shown = greens_below(tab, dot.x + 5.0, dot.y + 5.0)
    tab.click("Signs")
    hidden = greens_below(tab, dot.x + 5.0, dot.y + 5.0)
    tab.click("Signs")

    // In each row, how far east of the dot the pixels are that the line darkens.
    inked = List.filled_by(
      25,
      row => List
        .filled_by(21, column => column - 14)
        .filter(east => shown[row][east + 14] < hidden[row][east + 14] * 2 / 3),
    )
    dashes = List.filled_by(24, row => inked[row].is_empty() and not inked[row + 1].is_empty())
    expect dashes.count(is_start => is_start) >= 2 and inked.all(row => row.size <= 3)
    expect inked[..6].any(row => row.any(east => east.abs() <= 4))
  }
}
