// The speed of the years, the climate, and what a new valley does to the settings.
import test_tabs { css, wait }
import ./helpers/actions { open_paused, open_playing, start_new_valley }
import ./helpers/readings { boulder_count, pressed, scale_bar, year }

with test_tabs

test "each speed passes its own number of years, and Auto takes the climate back" {
  set_time_limit(48m)
  tab = open_playing()
  tab.type("Climate", "3")
  tab.click("Pause")
  wait(400ms)
  for (pace, time, years) in [("Slow", 2s, 1), ("Play", 1200ms, 2), ("Fast", 1s, 5)] {
    before = year(tab)
    tab.click(pace)
    wait(time)
    tab.click("Pause")
    wait(400ms)
    expect year(tab) == before + years
  }

  expect tab.is_visible("+3.0 °C")
  tab.click("Auto")
  wait(1s)
  expect year(tab) == 110 and tab.is_visible("+1.1 °C")
}

test "a new valley turns Auto back on, and keeps the other settings and the view" {
  set_time_limit(48m)
  tab = open_paused()
  tab.type("Climate", "3")
  for control in ["Zoom in", "Snow", "Signs"] { tab.click(control) }
  start_new_valley(tab)
  expect year(tab) == 102 and boulder_count(tab) == 2754
  expect tab.texts(css(".speeds dd")) == ["132 m a year", "54 m a year"]
  expect tab.is_checked("Auto") and tab.is_visible("+0.7 °C")
  expect pressed(tab) == ["Pause", "Snow"] and not tab.is_checked("Signs")
  expect scale_bar(tab) == ("500 m", 100)
}
