// What the page does when nobody is using it.
import shading { vec2 }
import test_tabs { BrowserTab, becomes_true, css, wait }
import ./helpers/actions { leave, open_paused, open_playing, open_scribbled, skip, swipe, tap }
import ./helpers/colors { colors_along, is_pink }
import ./helpers/readings {
  boulder_count, crowded_sizes, numbers_in, open_cards, pressed, signs, with_ridges, year,
}

with test_tabs

fn notice(tab: BrowserTab) -> Text? { tab.texts(css(".countdown")).first() }

fn counting(seconds: Int) -> Text {
  "A new valley starts in {seconds} seconds. Touch to keep this one."
}

// Hides the page for ten minutes, and then takes its GPU for ten more.
fn go_dark(tab: BrowserTab) {
  tab.hide()
  wait(10m)
  tab.show()
  wait(200ms)
  tab.lose_gpu(missing_for: 10m)
  leave(tab, 10m)
  expect becomes_true(3s, () => tab.count(css(".dock")) == 1)
}

// ## What counts as use

// Each use comes 61 seconds after the last, so the page would be playing if it had missed one.
test "any press, scroll or key is use, on the map, a panel or a question, but hovering isn't" {
  set_time_limit(48m)
  tab = open_paused()
  for step in 0..6 {
    leave(tab, 61s)
    expect pressed(tab)[0] == "Pause"
    match step {
      0 => tab.scroll_by(css(".readout"), 0.0, 50.0)
      1 => {
        tab.hover("Zoom out")
        tab.pointer_down()
        tab.pointer_up()
      }
      2 => tab.type("Climate", "3")
      3 => tab.click("New valley")
      4 => tab.press("a")
      else => tab.hover("Cancel")
    }
  }

  leave(tab, 60s)
  expect pressed(tab)[0] == "Play"
}

test "use goes on while a finger slides and stays on a panel, or a key is held" {
  set_time_limit(48m)
  tab = open_paused()
  tab.finger_down(css(".readout"), 100.0, 20.0)
  tab.finger_move(css(".readout"), 100.0, 90.0)
  leave(tab, 122s)
  expect pressed(tab)[0] == "Pause"

  // The key goes down as "A" and comes up as "a".
  tab.key_down("shift")
  tab.key_down("a")
  tab.key_up("shift")
  tab.finger_up()
  leave(tab, 122s)
  tab.key_up("a")
  leave(tab, 119s)
  expect pressed(tab)[0] == "Pause"
  wait(2s)
  expect pressed(tab)[0] == "Play"
}

// ## After two minutes

test "after two minutes without use the controls go back to how they opened, in the same valley" {
  set_time_limit(48m)
  tab = open_playing()
  tap(tab, vec2(188, 60))
  tap(tab, vec2(169, 66))
  tab.click("Zoom in")
  tab.type("Climate", "3")
  tab.click("Blue slate")
  tab.click("Snow")
  tab.click("Signs")
  tab.click("Fast")
  wait(1s)
  tab.click("Pause")
  leave(tab, 119s)
  (paused_in, count) = (year(tab), boulder_count(tab))
  expect paused_in == 107 and pressed(tab) == ["Pause", "Snow"]
  expect tab.is_visible("+3.0 °C") and not tab.is_checked("Auto")
  expect tab.is_enabled("Zoom out") and tab.count(css(".story")) == 1
  expect signs(tab) == []

  wait(2s)
  expect pressed(tab) == ["Play", "Rubble", "Rose quartz"]
  expect tab.is_visible("+1.1 °C") and tab.is_checked("Auto")
  expect tab.is_disabled("Zoom out") and tab.count(css(".story")) == 0
  expect tab.is_checked("Signs") and signs(tab) == with_ridges([55, 98])
  expect paused_in < year(tab) <= paused_in + 2 and boulder_count(tab) > count
  expect notice(tab) is none

  // The whole map is in sight again, with the pink rubble in its lake.
  skip(tab, 100ms)
  expect colors_along(tab, vec2(187, 60), vec2(189, 60)).any(is_pink)
}

test "a question that's left open is canceled, and the same valley plays on" {
  set_time_limit(48m)
  tab = open_paused()
  swipe(tab)
  tab.click("New valley")
  leave(tab, 119s)
  expect tab.is_visible("Start a new valley?")

  wait(2s)
  expect not tab.is_visible("Start a new valley?")
  expect pressed(tab)[0] == "Play" and year(tab) > 102 and boulder_count(tab) > 3500

  // It can still be asked again.
  tab.click("New valley")
  expect tab.is_visible("Start a new valley?")
}

// ## The countdown

test "a full valley that's left alone counts down, and then a new one starts" {
  set_time_limit(48m)
  tab = open_scribbled(180_000)
  leave(tab, 119s)
  expect notice(tab) is none
  wait(1500ms)
  expect notice(tab) == counting(15)
  wait(1s)
  expect notice(tab) == counting(14)
  leave(tab, 13s)
  expect notice(tab) == "A new valley starts in 1 second. Touch to keep this one."
  expect boulder_count(tab) >= 180_000 and tab.count(css(".warning")) == 1

  wait(1500ms)
  expect 102 <= year(tab) <= 103 and boulder_count(tab) < 3000 and pressed(tab)[0] == "Play"
  expect notice(tab) is none and tab.count(css(".warning")) == 0
}

test "any use of a full valley removes the notice, and starts the two minutes again" {
  set_time_limit(48m)
  tab = open_scribbled(180_000)
  leave(tab, 130s)
  expect notice(tab) is not none
  tab.click("Snow")
  expect notice(tab) is none and pressed(tab) == ["Play", "Snow"]

  tab.click("Pause")
  leave(tab, 119s)
  expect notice(tab) is none
  wait(1500ms)
  expect notice(tab) == counting(15)

  // A touch on the notice itself reaches the map, and chooses the boulder that's there.
  tap(tab, vec2(50, 60))
  expect notice(tab) is none
  leave(tab, 16s)
  expect boulder_count(tab) >= 180_000 and tab.count(css(".story")) == 1
}

// It's 100 short, since the 10,000 of a valley that has 170,000 would take too long to draw.
test "an unattended valley that the cliffs make full counts down at once, clear of the panels" {
  set_time_limit(48m)
  tab = open_scribbled(179_900)
  leave(tab, 121s)
  expect pressed(tab)[0] == "Play" and notice(tab) is none and boulder_count(tab) < 180_000
  expect becomes_true(2s, () => boulder_count(tab) >= 180_000)
  wait(100ms)
  expect notice(tab) == counting(15)
  expect tab.bounding_box(css(".countdown b")).height > 36.0
  expect tab.count(css(".warning")) == 1 and crowded_sizes(tab) == []

  // The dock stays put as the notice goes, or it would move out from under the press.
  tab.resize(390, 800)
  dock = tab.bounding_box(css(".dock"))
  tab.press("a")
  expect notice(tab) is none and tab.bounding_box(css(".dock")) == dock
}

test "a full valley's time stands still while a finger is held or there's no picture" {
  set_time_limit(48m)
  tab = open_scribbled(180_000)
  tab.finger_down(css("canvas"), 60.0, 450.0)
  leave(tab, 3m)
  expect notice(tab) is none and pressed(tab)[0] == "Pause"
  tab.cancel_touch()

  leave(tab, 60s)
  go_dark(tab)
  leave(tab, 57s)
  expect notice(tab) is none and pressed(tab)[0] == "Pause"

  expect becomes_true(4s, () => notice(tab) is not none)
  wait(500ms)
  go_dark(tab)
  expect notice(tab) is some(text) and numbers_in(text)[0] >= 13
  leave(tab, 12s)
  expect notice(tab) is not none and boulder_count(tab) >= 180_000
  wait(3s)
  expect notice(tab) is none and boulder_count(tab) < 3000
}

// ## The tour

test "the tour opens each sign's card and then a riding boulder's story, until there's any use" {
  set_time_limit(48m)
  tab = open_paused()
  tab.click("Signs")
  leave(tab, 121s)
  expect signs(tab) == with_ridges([55, 98]) and open_cards(tab) == []
  leave(tab, 13s)
  expect open_cards(tab) == []
  wait(2s)

  // These are at 2:16, 2:31 and so on. The ridge of year 200 is gone again before its turn comes.
  for title in with_ridges([55, 98, 153]) {
    expect open_cards(tab) == [title]
    wait(15s)
  }

  story = tab.texts(css(".story p"))[0]
  kilometers = story.split(' ').list().filter_map(word => word.to_float())[0]
  expect story.ends_with("is still riding the ice.") and kilometers >= 1.0
  expect open_cards(tab).size == 1
  leave(tab, 15s)
  expect open_cards(tab) == ["Tip"]
  leave(tab, 15s)

  tab.press("a")
  leave(tab, 119s)
  expect open_cards(tab) == ["Snow line"]
  leave(tab, 15s)
  expect open_cards(tab) == []
  wait(2s)
  expect open_cards(tab) == ["Tip"]
}

test "a countdown stops the tour and closes its card, and the tour starts over in the new valley" {
  set_time_limit(48m)
  tab = open_scribbled(179_740)
  leave(tab, 121s)
  leave(tab, 15s)
  expect open_cards(tab) == ["Tip"] and notice(tab) is none

  expect becomes_true(3s, () => notice(tab) is not none)
  expect notice(tab) == counting(15) and open_cards(tab) == []
  expect crowded_sizes(tab, with_signs: true) == []
  tab.resize(960, 600)

  // Trying the sizes took 5 seconds. This passes 2:30, when the tour would have gone on.
  leave(tab, 9s)
  expect notice(tab) is not none and open_cards(tab) == []
  wait(2s)
  expect boulder_count(tab) < 3000 and open_cards(tab) == []
  leave(tab, 13s)
  expect open_cards(tab) == ["Tip"]
}
