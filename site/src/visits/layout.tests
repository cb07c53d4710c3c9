// The panels and signs fit a window of any shape.
import shading { vec2 }
import test_tabs { css, wait }
import ./helpers/actions { open_exhibit, open_paused, read_card, skip, tap }
import ./helpers/colors { is_blue, is_ice, is_red, is_route, is_water }
import ./helpers/readings { crowded_sizes }

with test_tabs

test "on a phone the glacier flows down the screen, and the panels fit" {
  set_time_limit(48m)
  tab = open_exhibit(width: 390, height: 800)
  wait(200ms)
  expect is_ice(tab.color_at(css("canvas"), 237.0, 70.0))
  expect is_water(tab.color_at(css("canvas"), 202.0, 665.0))
  across = List.filled_by(60, k => tab.color_at(css("canvas"), 258.0 - F64(k), 294.0))
  expect (across.find_where(is_red) else 99) < (across.find_where(is_blue) else 0)
  expect not tab.overflows_horizontally(css(".panel"))
  expect tab.bounding_boxes(css(".panel")).all(box => box.x >= 0.0 and box.x + box.width <= 390.0)

  tab.finger_down(css("canvas"), 174.0, 591.0)
  tab.finger_up()
  skip(tab, 1s)
  expect List.filled_by(30, k => tab.color_at(css("canvas"), 205.0 + F64(k), 294.0)).any(is_route)
}

test "no panel or sign covers another or is cut off, in a window of any usual shape" {
  set_time_limit(48m)
  tab = open_paused()
  tap(tab, vec2(169, 66))
  wait(100ms)

  expect tab.count(css(".panel")) == 3 and crowded_sizes(tab, with_signs: true) == []

  tab.resize(960, 600)
  wait(100ms)
  _ = read_card(tab, "Ridge, year 98")
  expect crowded_sizes(tab, with_signs: true) == []
}
