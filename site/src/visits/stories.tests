// A touch on a boulder shows its route and its story.
import shading { vec2 }
import test_tabs { BrowserTab, css, wait }
import ./helpers/actions { drag, glance, open_exhibit, open_paused, skip, story_at, tap }
import ./helpers/colors { colors_along, is_blue, is_pink, is_route }
import ./helpers/readings { open_cards, signs, tipped_by }

with test_tabs

test "touching a boulder in a ridge shows its route from the cliff, even after the GPU is lost" {
  set_time_limit(48m)
  tab = open_exhibit()
  wait(200ms)
  (north, south) = (vec2(84, 42), vec2(84, 58))
  expect colors_along(tab, vec2(168, 64), vec2(171, 64)).count(is_blue) > 4
  expect not colors_along(tab, north, south).any(is_route)
  stripe = colors_along(tab, north, south).find_where(is_blue) else panic("a blue stripe")

  tap(tab, vec2(169, 66))
  skip(tab, 1s)
  expect tab.has_text(css(".story h2"), "Blue slate")
  expect tab.texts(css(".story p")) == [
    "It came 6.2 km in 38 years, and has lain here for 11 years.",
    "Since it fell, the tip has melted back 850 m.",
  ]
  route = colors_along(tab, north, south).find_where(is_route) else panic("a route")
  expect (route - stripe).abs() < 6

  tab.lose_gpu(missing_for: 1s)
  wait(2500ms)
  expect colors_along(tab, north, south).any(is_route)

  tab.click("Hide the route")
  wait(200ms)
  expect tab.count(css(".story")) == 0 and not colors_along(tab, north, south).any(is_route)
}

test "a story stays open after Escape, the Signs switch and a tap on bare ground" {
  set_time_limit(48m)
  tab = open_paused()
  title = "Blue slate, no. 1,463"
  expect story_at(tab, 845.0, 330.0) == title
  tab.press("escape")
  wait(100ms)
  expect open_cards(tab) == [title]
  tab.click("Signs")
  wait(100ms)
  expect open_cards(tab) == [title] and signs(tab) == []
  expect tipped_by(tab, () => tap(tab, vec2(80, 76))) == 10
  expect open_cards(tab) == [title]
}

// ## Boulders in a heap

// Tips rose quartz along the ridge of year 98, and zooms right in on it. The window's top left
// corner is then 7,200 meters east and 2,250 south, and a pixel is 2.5.
fn open_on_pink_ridge() -> BrowserTab {
  tab = open_paused()
  tab.click("Signs")
  wait(100ms)
  drag(tab, vec2(170.4, 48), vec2(170, 66))
  wait(100ms)
  for button in ["Hide the route", "Zoom in", "Zoom in", "Look"] { tab.click(button) }
  for _ in 0..2 { drag(tab, vec2(190, 60), vec2(2, 60)) }
  glance(tab)
  tab
}

// The rock that's drawn at a pixel, if that's inside a boulder of one of the plainest colors. Only
// a boulder has faces that are all of one color, which tells it from the grit around it.
fn rock_drawn_at(tab: BrowserTab, x: F64, y: F64) -> Text? {
  color = tab.color_at(css("canvas"), x, y)
  rock: Text = if is_pink(color) {
    "Rose quartz"
  } else if color.b > color.g + 60 and color.g > color.r + 15 {
    "Blue slate"
  } else if color.g > color.r + 60 and color.g > color.b {
    "Green serpentine"
  } else if color.r > color.g > color.b + 70 {
    "Gold sandstone"
  } else {
    return none
  }

  is_flat = [(1.0, 0.0), (0.0, 1.0), (1.0, 1.0)].all(
    ((right, down)) => tab.color_at(css("canvas"), x + right, y + down) == color
  )
  if is_flat { rock } else { none }
}

test "a click on a large pink boulder tells of that, and not of the slate that's under it" {
  set_time_limit(48m)
  tab = open_on_pink_ridge()
  expect is_pink(tab.color_at(css("canvas"), 520.0, 410.0))
  expect story_at(tab, 520.0, 410.0).starts_with("Rose quartz")
}

test "a click inside any boulder of a ridge tells of the rock that the picture has there" {
  set_time_limit(48m)
  tab = open_on_pink_ridge()
  var seen = List<(F64, F64, Text)>()
  for y in 150..450 by 2 {
    for x in 490..540 by 2 {
      if rock_drawn_at(tab, F64(x), F64(y)) is some(rock) { seen.push((F64(x), F64(y), rock)) }
    }
  }

  pink = seen.count(((_, _, rock)) => rock == "Rose quartz")
  expect pink > 40 and seen.size - pink > 40

  // Each click is in the middle of the four pixels.
  expect seen.filter(((x, y, rock)) => not story_at(tab, x + 1.0, y + 1.0).starts_with(rock)) == []
}
