// What a test reads from the picture.
import shading { Vec2 }
import test_tabs { BrowserTab, TestColor, css }
import ./actions { cell_pixels }

pub fn color_of(tab: BrowserTab, place: Vec2) -> TestColor {
  tab.color_at(css("canvas"), F64(place.x) * cell_pixels, F64(place.y) * cell_pixels)
}

// The colors on a line, at every pixel.
pub fn colors_along(tab: BrowserTab, from: Vec2, to: Vec2) -> List<TestColor> {
  count = ((to - from).length() * cell_pixels).to_int_clamped(1, 999)
  List.filled_by(count, k => color_of(tab, from.mix(to, F32(k) / F32(count))))
}

pub fn is_red(color: TestColor) -> Bool {
  color.r > color.g + 50 and color.g < color.b + 40 and color.r > color.b + 50
}

pub fn is_blue(color: TestColor) -> Bool { color.b > color.g + 60 and color.g > color.r }
pub fn is_tree(color: TestColor) -> Bool { color.r < 60 and color.g > color.r + 20 }

pub fn is_gravel(color: TestColor) -> Bool {
  120 < color.g < 180 and (color.r - color.b).abs() < 30
}

pub fn is_pink(color: TestColor) -> Bool { color.r > color.b + 25 and color.b > color.g + 25 }
pub fn is_white(color: TestColor) -> Bool { min(color.r, min(color.g, color.b)) > 235 }
pub fn is_route(color: TestColor) -> Bool { color.r > 245 and color.g > 225 and color.b < 200 }
pub fn is_green(color: TestColor) -> Bool { color.g > color.r + 10 and color.g > color.b + 20 }
pub fn is_ice(color: TestColor) -> Bool { color.g > 185 and color.b > 215 }
pub fn is_water(color: TestColor) -> Bool { color.b > color.g > color.r + 50 }
