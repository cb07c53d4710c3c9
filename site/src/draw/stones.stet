// The boulders. Each is drawn as itself, and also adds a patch of grit to a map of debris. The
// patches run together into stripes on the ice, and heap up into ridges on the ground.
import gpu
import graphics as g { RenderPass, Texture }
import shading { Camera2d, Quad, Rgb, Rgba, Vec2, black, smoothstep, transparent, vec2 }
import ../engine { Boulders }
import ../grid
import ../stone { Stone, grit_thickness }
import ../viewport { Lens }
import ./light { read_map }

// The map of debris has this many pixels across each cell.
const detail = 6

// A stone's quad reaches this many of its radii, to leave room for its shadow.
const reach: F32 = 1.9

pub type Stones { stones: gpu.Buffer<Stone>, debris: Texture }

// `amount` is about how many boulders' grit lies here.
pub data Debris { color: Rgb, amount: F32 }

pub fn Stones.new(boulders: Boulders) -> Stones {
  stones = Stones {
    stones: stones_for(boulders),
    debris: g.create_writable_texture(grid.columns * detail, grid.rows * detail),
  }

  stones.spread_grit(0)
  stones
}

pub fn Stones.update(edit self, boulders: Boulders) { @stones = stones_for(boulders) }

fn stones_for(boulders: Boulders) -> gpu.Buffer<Stone> {
  (numbers, rocks) = (gpu.Buffer.of(boulders.places_and_motions), gpu.Buffer.of(boulders.rocks))
  gpu.Buffer.filled_by(
    boulders.rocks.size,
    k => Stone(
      k,
      rocks.items()[k],
      vec2(numbers.items()[k * 4], numbers.items()[k * 4 + 1]),
      vec2(numbers.items()[k * 4 + 2], numbers.items()[k * 4 + 3]),
    ),
  )
}

// ## Debris

pub fn Stones.spread_grit(self, unspent: F32) {
  stones = @stones
  @debris.redraw(transparent, (edit pass) => {
    pass.camera = Camera2d { top_left: Vec2.zero(), size: grid.size }
    pass.draw_quads(
      stones,
      :sum,
      stone => stone.grit_quad(unspent),
      (pixel, stone) => stone.color.opaque() * grit_thickness(pixel.uv * 2 - 1),
    )
  })
}

pub fn Stones.debris_at(self, place: Vec2) -> Debris {
  sum = read_map(@debris, place)
  Debris { color: sum.rgb() / max(sum.a, 0.001), amount: sum.a }
}

pub fn Stones.ridge_slope(self, place: Vec2) -> Vec2 {
  here = @ridge_height(place)
  vec2(@ridge_height(place + vec2(0.25, 0)) - here, @ridge_height(place + vec2(0, 0.25)) - here) * 4
}

// In cells. A scatter lies flat, and a heap grows ever more slowly as rock is added.
fn Stones.ridge_height(self, place: Vec2) -> F32 {
  (1 + (@debris_at(place).amount / 7).powi(2)).ln() * 0.8
}

// ## The boulders themselves

pub fn Stones.draw(self, edit pass: RenderPass, lens: Lens, unspent: F32) {
  pass.draw_quads(
    @stones,
    :premultiplied,
    stone => lens.turn(
      Quad.square(
        stone.place_after(unspent),
        stone.exposed_radius(@debris_at(stone.place).amount) * reach,
      )
    ),
    (pixel, stone) => color_at(
      stone,
      (pixel.uv * 2 - 1) * reach,
      lens.cells_per_pixel / stone.radius * 0.6,
    ),
  )
}

// A stone has sloping sides and a flat top. `offset` and `blur` are in radii.
fn color_at(stone: Stone, offset: Vec2, blur: F32) -> Rgba {
  (outward, facing) = stone.side_at(offset)
  lit = stone.color * light.on_slope(facing * -smoothstep(0.5 - blur, 0.5 + blur, outward), 1)
  shadow = black.with_alpha(smoothstep(1.3, 0.6, (offset + light.sunward * 0.55).length()) * 0.6)
  shadow.mix(lit.opaque(), smoothstep(1 + blur, 1 - blur, outward))
}
