// The first visit that README.md describes, step by step.
import shading { vec2 }
import test_tabs { css, wait }
import ./helpers/actions { drag, glance, open_playing, read_card, start_new_valley, story_at }
import ./helpers/colors { colors_along, is_pink, is_route }
import ./helpers/readings { tipped_by, year }

with test_tabs

test "a first visit goes as README.md says" {
  set_time_limit(48m)
  tab = open_playing()
  wait(1s)
  tab.click("Pause")
  start_new_valley(tab)
  expect year(tab) == 102 and tab.texts(css(".speeds dd")) == ["132 m a year", "54 m a year"]
  expect tab.texts(css(".speeds dt")) == ["The ice moves forward", "The tip melts back"]

  expect read_card(tab, "Ridge, year 98").contains("The ice left it 4 years ago.")

  expect story_at(tab, 845.0, 330.0).starts_with("Blue slate")

  (north, south) = (vec2(76, 42), vec2(76, 60))
  expect tipped_by(tab, () => drag(tab, north, south)) > 50
  tab.click("Slow")
  wait(3s)
  glance(tab)
  expect colors_along(tab, vec2(84, 42), vec2(84, 58)).any(is_route)
  expect not colors_along(tab, vec2(75, 50), vec2(77, 50)).any(is_pink)
  expect colors_along(tab, vec2(78, 50), vec2(88, 50)).any(is_pink)

  tab.type("Climate", "-2")
  tab.click("Fast")
  wait(4s)
  expect tab.has_text(css(".headline"), "The glacier is growing")
}
