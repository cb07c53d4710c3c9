// The route of the boulder that a visitor has touched. It unrolls from the boulder back to the
// cliff, and then pulses run along it the way that the boulder went.
import gpu
import graphics { RenderPass }
import shading { Quad, Rgb, Rgba, Vec2, fract, saturate, smoothstep, srgb, white }
import ../journey { Journey }
import ../spot { drawn_place }
import ../viewport { Lens }

const ink = srgb(0x101a2c)
const glow = srgb(0xffee33)

// These are in pixels, so that they're the same at any zoom.
const line_radius: F32 = 2.2
const casing_radius: F32 = 4.2
const start_radius: F32 = 8
const boulder_radius: F32 = 12

const unrolled_cells_a_second: F32 = 220

// `behind` is how far the boulder has gone since it was at `to`.
data Leg { from: Vec2, to: Vec2, behind: F32 }

data Marker { place: Vec2, radius: F32 }

// `seconds` is the time since the boulder was touched.
pub fn draw(edit pass: RenderPass, journey: Journey, lens: Lens, unspent: F32, seconds: F32) {
  end = drawn_place(journey.route[journey.route.size - 1], journey.motion, unspent)
  shown = legs_back_from(end, journey.route, seconds * unrolled_cells_a_second)
  legs = gpu.Buffer.of(shown)
  draw_line(edit pass, legs, lens, casing_radius, _ => ink)
  draw_line(
    edit pass,
    legs,
    lens,
    line_radius,
    behind => glow.mix(white, fract(-behind / 9 - seconds * 1.5).powi(3)),
  )

  start = shown.last()?.from else end
  color = srgb(journey.rock.color)
  pass.draw_quads(
    gpu.Buffer.of([
      Marker { place: start, radius: start_radius },
      Marker { place: end, radius: boulder_radius },
    ]),
    :alpha,
    marker => lens.turn(Quad.square(marker.place, marker.radius * lens.cells_per_pixel)),
    (pixel, marker) => ringed(color, (1 - (pixel.uv * 2 - 1).length()) * marker.radius),
  )
}

fn legs_back_from(end: Vec2, route: [Vec2], most_cells: F32) -> List<Leg> {
  var legs = List<Leg>(), to = end, behind: F32 = 0
  for from in reverse route[..route.size - 1] {
    if behind > most_cells { break }
    if from == to { continue }
    legs.push(Leg { from, to, behind })
    behind += (to - from).length()
    to = from
  }

  legs
}

fn draw_line(
  edit pass: RenderPass,
  legs: gpu.Buffer<Leg>,
  lens: Lens,
  radius: F32,
  color_behind: pure fn(F32) -> Rgb,
) {
  pass.draw_quads(
    legs,
    :alpha,
    leg => lens.turn(Quad.stroke(leg.from, leg.to, (radius + 1) * lens.cells_per_pixel)),
    (pixel, leg) => {
      (offset, span) = (lens.place_of(pixel.position_2d()) - leg.to, leg.from - leg.to)
      along = saturate(offset.dot(span) / span.length_squared())
      pixels = (offset - span * along).length() / lens.cells_per_pixel
      color_behind(leg.behind + along * span.length()).with_alpha(saturate(radius + 0.5 - pixels))
    },
  )
}

// A disk with a white ring and a dark rim. `inside` is the number of pixels in from its edge.
fn ringed(color: Rgb, inside: F32) -> Rgba {
  ink
    .mix(white, smoothstep(1.5, 2.5, inside))
    .mix(color, smoothstep(4, 5, inside))
    .with_alpha(saturate(inside))
}
