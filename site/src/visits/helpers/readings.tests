// What a test reads from the page's text and layout.
import test_tabs { BrowserTab, css, wait }

// ## The readout

// The whole numbers in a line of text.
pub fn numbers_in(text: Str) -> List<Int> {
  text.replace(",", "").split(' ').list().filter_map(word => word.to_int())
}

pub fn year(tab: BrowserTab) -> Int { numbers_in(tab.texts(css(".year"))[0])[0] }

// The millions of cubic meters of snow that have fallen.
pub fn snow_fallen(tab: BrowserTab) -> Int { numbers_in(tab.texts(css(".account"))[0])[0] }

pub fn boulder_count(tab: BrowserTab) -> Int {
  [riding, grounded, total] = numbers_in(tab.texts(css(".account"))[1]) else panic("three figures")
  expect riding + grounded == total
  total
}

// How many boulders fall during these steps, in a paused valley.
pub fn tipped_by(tab: BrowserTab, steps: fn()) -> Int {
  before = boulder_count(tab)
  steps()
  wait(400ms)
  boulder_count(tab) - before
}

// ## The controls

// The pace, and the tool with any rock.
pub fn pressed(tab: BrowserTab) -> List<Text> {
  labels: List<Text> = ["Pause", "Play", "Rubble", "Snow", "Rose quartz", "Blue slate"]
  labels.filter(label => tab.attribute(label, "aria-pressed") == "true")
}

// What the scale bar says, and its length in pixels.
pub fn scale_bar(tab: BrowserTab) -> (Text, Int) {
  (tab.texts(css(".scale"))[0], tab.bounding_box(css(".scale .bar")).width.round().to_int_clamped())
}

pub fn is_crosshair_at(tab: BrowserTab, x: Int, y: Int) -> Bool {
  tab.attribute(css(".crosshair"), "style") == "left: {x}px; top: {y}px;"
}

// ## Signs and cards

pub fn signs(tab: BrowserTab) -> List<Text> { tab.texts(css(".board")) }

pub fn with_ridges(years: [Int]) -> List<Text> {
  others: List<Text> = ["Tip", "Snow line", "Stripe"]
  others + years.map(dated => "Ridge, year {dated}")
}

// The title of each card or story that's open.
pub fn open_cards(tab: BrowserTab) -> List<Text> { tab.texts(css(".panel h2")) }

// ## Layout

// The windows in which one thing covers another, or is cut off.
// Signs only move with a frame, so time passes if they're included.
pub fn crowded_sizes(tab: BrowserTab, with_signs: Bool = false) -> List<(Int, Int)> {
  things = ".panel, .zoomer, .countdown{if with_signs { ", .board" } else { "" }}"
  var crowded = List<(Int, Int)>()
  for width in [320, 360, 568, 640, 690, 730, 1024, 1200, 1920] {
    for height in [320, 480, 520, 600, 720, 1080] {
      if max(width, height) < 568 { continue }
      tab.resize(width, height)
      if with_signs { wait(100ms) }
      boxes = tab.bounding_boxes(css(things))
      is_clear = boxes.all(box => boxes.count(other => box.overlaps(other)) == 1)
        and boxes.all(box => box.y >= 0.0 and box.y + box.height <= F64(height))
      if not is_clear or tab.overflows_horizontally(css(things)) { crowded.push((width, height)) }
    }
  }

  crowded
}
