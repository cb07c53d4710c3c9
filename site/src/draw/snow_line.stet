// The snow line, as thin dark dashes across the ice. No stripe or route is dashed.
import gpu
import graphics { RenderPass }
import shading { Quad, Vec2, abs, fract, saturate, smoothstep, srgb }
import ../contour { Segment }
import ../viewport { Lens }
import ./fields { Fields }

const ink = srgb(0x0f1826)

// These are in pixels, so that they're the same at any zoom.
const radius: F32 = 0.9
const dash: F32 = 5
const gap: F32 = 4

pub fn draw(edit pass: RenderPass, line: [Segment], fields: Fields, lens: Lens) {
  pass.draw_quads(
    gpu.Buffer.of(line),
    :alpha,
    segment => lens.turn(
      Quad.stroke(segment.from, segment.to, (radius + 1) * lens.cells_per_pixel)
    ),
    (pixel, segment) => {
      place = lens.place_of(pixel.position_2d())
      on_ice = smoothstep(0.5, 1, fields.body_at(place).presence)
      ink.with_alpha(cover(segment, place, lens.cells_per_pixel) * on_ice)
    },
  )
}

// Dashes are counted off along the map's nearer axis, so they don't crawl as the line moves.
fn cover(segment: Segment, place: Vec2, cells_per_pixel: F32) -> F32 {
  span = segment.to - segment.from
  nearest = segment.from + span * saturate((place - segment.from).dot(span) / span.length_squared())
  along = (if abs(span.x) > abs(span.y) { nearest.x } else { nearest.y }) / cells_per_pixel
  from_middle = abs(fract(along / (dash + gap)) - 0.5) * (dash + gap)
  saturate(radius + 0.5 - (place - nearest).length() / cells_per_pixel)
    * saturate(dash / 2 + 0.5 - from_middle)
}
