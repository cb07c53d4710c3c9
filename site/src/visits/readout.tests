// The readout's headline, speeds and accounts.
import shading { vec2 }
import test_tabs { css, wait }
import ./helpers/actions { drag, open_exhibit, open_paused, open_playing, skip }
import ./helpers/colors { colors_along, is_ice }
import ./helpers/readings { numbers_in }

with test_tabs

test "the readout shows a shrinking glacier flowing forward, until the climate is made colder" {
  set_time_limit(48m)
  tab = open_exhibit()
  wait(200ms)
  expect tab.is_visible("Year 102") and tab.is_visible("+0.7 °C")
  expect tab.is_visible("The glacier is shrinking, but its ice still flows forward.")
  expect tab.texts(css(".speeds dt")) == ["The ice moves forward", "The tip melts back"]
  [ice, boulders] =
    tab.texts(css(".account")).map(line => numbers_in(line)) else panic("two accounts")
  expect tab.texts(css(".speeds dd")) == ["132 m a year", "54 m a year"]
  expect 1000 < boulders[0] < boulders[1]
  expect ice[0] - ice[1] == ice[2] > 500
  expect boulders[0] + boulders[1] == boulders[2] > 2500
  expect not colors_along(tab, vec2(167, 64), vec2(167, 68)).any(is_ice)

  tab.type("Climate", "-2")
  tab.click("Fast")
  skip(tab, 4s)
  expect tab.is_visible("−2.0 °C") and not tab.is_checked("Auto")
  expect tab.is_visible("The glacier is growing, and sweeps up any rock in its way.")
  expect tab.texts(css(".speeds dt")) == ["The ice moves forward", "The tip moves forward"]
  expect colors_along(tab, vec2(167, 64), vec2(167, 68)).any(is_ice)
}

test "a line of snow from the tip moves its sign, and leaves the headline and the speeds alone" {
  set_time_limit(48m)
  tab = open_paused()
  (before, dot) = (tab.texts(css(".headline, .speeds")), tab.bounding_boxes(css(".sign .dot"))[0])
  tab.click("Snow")
  drag(tab, vec2(163, 57), vec2(178, 57.5))
  wait(400ms)
  expect tab.bounding_boxes(css(".sign .dot"))[0].x > dot.x + 65.0
  expect tab.texts(css(".headline, .speeds")) == before
}

test "a glacier that the map's edge has stopped isn't said to be building a ridge" {
  set_time_limit(48m)
  tab = open_playing()
  tab.type("Climate", "-2")
  tab.click("Fast")
  tab.click("Snow")
  for _ in 0..5 {
    drag(tab, vec2(190, 58), vec2(130, 58))
    wait(1s)
  }

  expect tab.texts(css(".speeds dt")) == ["The ice moves forward", "The tip is still"]
  expect tab.texts(css(".headline"))
    == ["The glacier has reached the map's edge, and can go no farther."]
}
