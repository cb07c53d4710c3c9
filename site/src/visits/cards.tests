// How a sign's card opens and closes.
import shading { vec2 }
import test_tabs { css, wait }
import ./helpers/actions {
  leave, open_paused, place_under, press_times, read_card, skip, start_new_valley, tap,
}
import ./helpers/colors { colors_along, is_route }
import ./helpers/readings { boulder_count, open_cards, signs }

with test_tabs

test "a touch on a sign opens its card in place of a story, and does nothing to the valley" {
  set_time_limit(48m)
  tab = open_paused()
  (north, south, before) = (vec2(84, 42), vec2(84, 58), boulder_count(tab))
  tap(tab, vec2(169, 66))
  wait(1s)
  skip(tab, 100ms)
  expect tab.count(css(".story")) == 1 and colors_along(tab, north, south).any(is_route)
  expect read_card(tab, "Stripe").ends_with("Glaciologists call it a medial moraine.")
  expect not colors_along(tab, north, south).any(is_route)

  tab.set_gpu_drawing(false)
  tab.click("Snow")
  expect read_card(tab, "Tip").ends_with("Glaciologists call this end the terminus.")
  tab.click("Look")
  expect read_card(tab, "Snow line").ends_with("Glaciologists call this the equilibrium line.")
  tab.click("Rubble")
  tab.tap(css(".sign.ridge:last-child .dot"))
  wait(400ms)
  expect open_cards(tab) == ["Ridge, year 98"] and boulder_count(tab) == before
  expect tab.has_text(
    css(".sign-card"),
    "left it 4 years ago. Glaciologists call this an end moraine.",
  )

  tap(tab, vec2(169, 66))
  wait(100ms)
  expect tab.count(css(".story")) == 1 and open_cards(tab).size == 1

  // The wheel still reaches the map.
  tab.scroll_by("Stripe", 0.0, -100.0)
  expect tab.is_enabled("Zoom out")
}

test "a sign opens by Tab and Enter, or under the crosshair" {
  set_time_limit(48m)
  tab = open_paused()
  before = boulder_count(tab)
  tab.focus(css("canvas"))
  press_times(tab, "tab", 3)
  tab.press("enter")
  wait(100ms)
  expect open_cards(tab) == ["Stripe"] and tab.is_focused("Stripe")
  tab.press("escape")
  wait(100ms)
  expect open_cards(tab) == []

  // The crosshair starts at (96, 60), and each arrow moves it two cells.
  away = (place_under(tab, "Tip") - vec2(96, 60)) / 2
  tab.focus(css("canvas"))
  press_times(tab, "right", away.x.round().to_int_clamped())
  press_times(tab, if away.y < 0 { "up" } else { "down" }, away.y.abs().round().to_int_clamped())
  tab.press("space")
  wait(400ms)
  expect open_cards(tab) == ["Tip"] and boulder_count(tab) == before
}

test "a card closes with the switch, with a new valley, and when the page is left alone" {
  set_time_limit(48m)
  tab = open_paused()
  _ = read_card(tab, "Tip")
  for _ in 0..2 { tab.click("Signs") }
  wait(100ms)
  expect open_cards(tab) == []

  // Nor can a finger that was already on a sign open one afterward.
  tab.finger_down("Tip", 20.0, 12.0)
  tab.press_in("Signs", "space")
  wait(100ms)
  tab.finger_up()
  wait(100ms)
  expect open_cards(tab) == [] and signs(tab) == []
  tab.click("Signs")
  wait(100ms)

  // It stays while its place is only out of view.
  _ = read_card(tab, "Ridge, year 55")
  tab.click("Zoom in")
  wait(100ms)
  expect open_cards(tab) == ["Ridge, year 55"] and not signs(tab).has("Ridge, year 55")
  start_new_valley(tab)
  expect open_cards(tab) == []

  _ = read_card(tab, "Stripe")
  leave(tab, 119s)
  expect open_cards(tab) == ["Stripe"]
  wait(2s)
  expect open_cards(tab) == []
}
