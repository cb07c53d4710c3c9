// A stroke follows only the finger, mouse or key that began it.
import shading { Vec2, vec2 }
import test_tabs { BrowserTab, css, wait }
import ./helpers/actions {
  aim_at_bare_mountain, cell_pixels, drag, glance, move_mouse, open_paused, place_under,
  press_times, start_new_valley, story_at,
}
import ./helpers/colors { color_of, is_white }
import ./helpers/readings { boulder_count, is_crosshair_at, open_cards, snow_fallen, tipped_by }

with test_tabs

// ## How one begins and ends

test "an interrupted touch tips nothing, and a long one still counts as a tap" {
  set_time_limit(48m)
  tab = open_paused()
  interrupted = tipped_by(tab, () => {
    tab.finger_down(css("canvas"), 60.0, 450.0)
    tab.cancel_touch()
  })

  long = tipped_by(tab, () => {
    tab.finger_down(css("canvas"), 60.0, 450.0)
    wait(2s)
    tab.finger_up()
  })

  expect (interrupted, long) == (0, 10)
}

test "turning the window ends a stroke, and the next tap is as usual" {
  set_time_limit(48m)
  tab = open_paused()
  slid = tipped_by(tab, () => {
    tab.finger_down(css("canvas"), 250.0, 560.0)
    tab.finger_move(css("canvas"), 270.0, 560.0)
  })

  turned = tipped_by(tab, () => {
    tab.resize(600, 960)
    wait(100ms)
    tab.finger_move(css("canvas"), 271.0, 560.0)
    tab.finger_up()
  })

  tapped = tipped_by(tab, () => {
    tab.finger_down(css("canvas"), 60.0, 600.0)
    tab.finger_up()
  })

  expect (slid, turned, tapped) == (23, 0, 10)
}

// ## While one is under way

test "a stroke goes on in the rock that's picked partway through it" {
  set_time_limit(48m)
  tab = open_paused()
  expect boulder_count(tab) == 2758
  quartz = tipped_by(tab, () => {
    move_mouse(tab, vec2(20, 110))
    tab.pointer_down()
    move_mouse(tab, vec2(24, 110))
  })

  basalt = tipped_by(tab, () => {
    tab.press_in("Black basalt", "enter")
    move_mouse(tab, vec2(28, 110))
    tab.pointer_up()
  })

  expect quartz == 23 and quartz + basalt == 36
  expect story_at(tab, 132.0, 550.0) == "Black basalt, no. 2,789"
  tab.click("Hide the route")
  wait(100ms)
  expect story_at(tab, 108.0, 550.0) == "Rose quartz, no. 2,774"
}

// A line of 30 cells has 100 boulders, besides the rockfall's first ten.
test "a stroke that begins on the map goes on under a sign, and opens no card" {
  set_time_limit(48m)
  tab = open_paused()
  wait(2s)
  sign = place_under(tab, "Stripe")
  by_mouse = tipped_by(tab, () => {
    move_mouse(tab, sign + vec2(0, 30.15))
    tab.pointer_down()
    for south in [F32(10), 1, 0] { move_mouse(tab, sign + vec2(0, south)) }
    tab.pointer_up()
  })

  expect by_mouse == 110 and open_cards(tab) == []

  start = (sign + vec2(0, -30.15)) * cell_pixels
  by_finger = tipped_by(tab, () => {
    tab.finger_down(css("canvas"), F64(start.x), F64(start.y))
    tab.finger_move(css("canvas"), F64(start.x), F64(start.y) + 60.15 * cell_pixels)
    tab.finger_up()
  })

  expect by_finger == 210 and open_cards(tab) == []
}

fn press_up_under_mouse(tab: BrowserTab, place: Vec2) {
  move_mouse(tab, place)
  tab.pointer_down()
  tab.press("up")
  tab.pointer_up()
}

test "an arrow only aims while the mouse is down, so a click is still just a tap" {
  set_time_limit(48m)
  tab = open_paused()
  expect tipped_by(tab, () => press_up_under_mouse(tab, vec2(20, 110))) == 10
  expect is_crosshair_at(tab, 480, 290)

  // One tap's drift is a quarter of a million cubic meters.
  before = snow_fallen(tab)
  tab.click("Snow")
  press_up_under_mouse(tab, vec2(30, 114))
  glance(tab)
  wait(400ms)
  expect snow_fallen(tab) <= before + 1 and is_white(color_of(tab, vec2(30, 114)))
}

// ## Each kind of stroke, against all that can upset it

type Stylus = mouse | finger | key

// Whatever else can happen while a stroke is under way.
type Upset = arrow | enter | other_stroke | dock | zoom | look | resize

// Each starts at the pixel (400, 380), on a bare mountain. The crosshair has to be there already.
fn put_down(tab: BrowserTab, stylus: Stylus) {
  tab.focus(css("canvas"))
  match stylus {
    :mouse => {
      move_mouse(tab, vec2(80, 76))
      tab.pointer_down()
    }
    :finger => tab.finger_down(css("canvas"), 400.0, 380.0)
    :key => tab.key_down("space")
  }
}

// Goes 20 pixels east, to `x`.
fn slide_to(tab: BrowserTab, stylus: Stylus, x: F64) {
  match stylus {
    :mouse => tab.point_at(css("canvas"), x, 380.0)
    :finger => tab.finger_move(css("canvas"), x, 380.0)
    :key => press_times(tab, "right", 2)
  }
}

fn pick_up(tab: BrowserTab, stylus: Stylus) {
  match stylus {
    :mouse => tab.pointer_up()
    :finger => tab.finger_up()
    :key => tab.key_up("space")
  }
}

fn upset_stroke(tab: BrowserTab, stylus: Stylus, upset: Upset) {
  match upset {
    :arrow => tab.press("up")
    :enter => tab.press("enter")
    :other_stroke if stylus == :key => drag(tab, vec2(20, 110), vec2(30, 110))
    :other_stroke => {
      tab.key_down("space")
      tab.press("down")
      tab.key_up("space")
    }
    :dock => tab.press_in("Pause", "enter")
    :zoom if stylus == :key => for _ in 0..5 { tab.scroll_by(css("canvas"), 0.0, -2000.0) }
    :zoom => for _ in 0..2 { tab.press_in("Zoom in", "enter") }
    :look => {
      tab.press_in("Look", "enter")
      slide_to(tab, stylus, 300.0)
      tab.press_in("Rubble", "enter")
    }
    :resize => tab.resize(900, 640)
  }
}

// A stroke of 20 pixels tips 23 boulders. It's then upset, and if it goes on, 20 more add 13, or 3
// at the closest zoom.
table should_tip(upset: Upset) -> Int {
  :look or :resize => 23
  :zoom            => 26
  else             => 36
}

test "whatever happens during a stroke, rock only falls along the line that was drawn" {
  set_time_limit(48m)
  stylus = each(Stylus.all)
  tab = open_paused()
  tab.click("Signs")
  aim_at_bare_mountain(tab)

  var wrong = List<(Upset, Int)>()
  for upset in Upset.all {
    // The arrows are a key's own way of drawing, and it stops when the map loses the focus.
    if stylus == :key and upset is :arrow | :dock | :look { continue }

    tipped = tipped_by(tab, () => {
      put_down(tab, stylus)
      slide_to(tab, stylus, 420.0)
      upset_stroke(tab, stylus, upset)
      slide_to(tab, stylus, 440.0)
      pick_up(tab, stylus)
    })

    if tipped != should_tip(upset) { wrong.push((upset, tipped)) }

    if stylus == :key { press_times(tab, "left", 4) }
    if tab.is_enabled("Show all") { tab.click("Show all") }
    start_new_valley(tab)
  }

  expect wrong == []
}
