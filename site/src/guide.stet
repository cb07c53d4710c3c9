// Keeps the signs on their places, as the ice, the view and the panels move.
import page
import shading { Vec2, vec2 }
import ./controls/camera
import ./landmark { Landmark, Topic }
import ./signpost { Area, Sign, Wish }
import ./viewport { Viewport }

// All that lies over the map.
const panels: [Str; _] = [
  ".readout", ".dock", ".zoomer", ".story", ".sign-card", ".countdown", "#keys",
]

// These are in the order of their landmarks.
pub var signs: List<Sign> = []

pub fn label(topic: Topic) -> Text {
  match topic {
    :tip => "Tip"
    :snow_line => "Snow line"
    :stripe => "Stripe"
    :ridge(year) => "Ridge, year {year.with_commas()}"
  }
}

pub fn sign_at(x: F64, y: F64) -> Topic? {
  point = Area.around(whole(x), whole(y), 0, 0)
  @signs.first_where(sign => sign.board.holds(point) or sign.dot.holds(point))?.topic
}

// Call this once the panels have been drawn, since it measures them.
pub fn post_signs(marks: [Landmark]) {
  wishes = marks.map(mark => wish_for(mark, camera.window))
  window = Area {
    left: 0,
    top: 0,
    right: whole(camera.window.width),
    bottom: whole(camera.window.height),
  }

  covered = panels.filter_map(panel => page.rect(panel)).filter(box => box.width > 0.0).map(area_of)
  posted = signpost.arrange(wishes, window, covered, @signs)
  @signs = marks.filter_map(mark => posted.first_where(sign => sign.topic == mark.topic))
}

fn wish_for(mark: Landmark, window: Viewport) -> Wish {
  (x, y) = pixel_of(mark.place, window)

  // The tip and the ridges are arcs, whose ends curve back up the valley.
  crest = List.filled_by(if mark.topic is :tip | :ridge(_) { 15 } else { 0 }, k => {
    south = F32(k - 7) * 2.5
    pixel = pixel_of(mark.place + vec2(-south * south / 30, south), window)
    Area.around(pixel.0, pixel.1, 4, 4)
  })

  // A board's width goes by its letters, so that it's known before the board is drawn.
  Wish { topic: mark.topic, x, y, width: label(mark.topic).size * 7 + 22, crest }
}

fn pixel_of(place: Vec2, window: Viewport) -> (Int, Int) {
  pixel = window.pixel_of(place)
  (whole(pixel.x), whole(pixel.y))
}

fn area_of(box: page.Rect) -> Area {
  Area {
    left: whole(box.x),
    top: whole(box.y),
    right: whole(box.x + box.width),
    bottom: whole(box.y + box.height),
  }
}

fn whole(pixels: F64) -> Int { pixels.round().to_int_clamped() }
