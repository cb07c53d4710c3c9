// The speed of the years, and the climate.
import test_tabs { wait }
import ./helpers/actions { open_playing }
import ./helpers/readings { year }

with test_tabs

test "each speed passes its own number of years, and Auto takes the climate back" {
  set_time_limit(48m)
  tab = open_playing()
  tab.type("Climate", "3")
  tab.click("Pause")
  wait(400ms)
  for (pace, time, years) in [("Slow", 2s, 1), ("Play", 1200ms, 2), ("Fast", 1s, 5)] {
    before = year(tab)
    tab.click(pace)
    wait(time)
    tab.click("Pause")
    wait(400ms)
    expect year(tab) == before + years
  }

  expect tab.is_visible("+3.0 °C")
  tab.click("Auto")
  wait(1s)
  expect year(tab) == 110 and tab.is_visible("+1.1 °C")
}
