// Cracks that open across the ice, ride along with it and close again. They're only for show, and
// live on the GPU. Each end moves by itself, so a crack swings around where the ice is shearing.
import gpu
import graphics { RenderPass }
import shading { Quad, Rgba, Vec2, abs, mix, noise, smoothstep, srgb, vec2, white }
import ../grid
import ../viewport { Lens }
import ./fields { Fields }
import ../chance { dice }

const depths = srgb(0x2a7fbd)

const count = 9000
const lifetime_months: F32 = 54

// `age` runs from 0.0 to 1.0, and `gape` is half of the crack's greatest width, in cells.
data Crack { left: Vec2, right: Vec2, gape: F32, age: F32, seed: u32 }

pub type Crevasses { cracks: gpu.Buffer<Crack> }

pub fn Crevasses.new(fields: Fields) -> Crevasses {
  Crevasses { cracks: gpu.Buffer.filled_by(count, k => Crack(u32.wrap(k), F32(k) / count, fields)) }
}

// A crack somewhere on the map. It gapes most where thick ice is moving fast, and in patches.
fn Crack.new(seed: u32, age: F32, fields: Fields) -> Crack {
  roll = dice(seed)
  place = roll.xy() * grid.size
  velocity = fields.velocity_at(place)
  patch = mix(0.25, 1, smoothstep(0.4, 0.75, noise(place * 0.12)))
  strain = smoothstep(0.02, 0.3, velocity.length()) * patch
  half = velocity.normalize_or_zero().perpendicular() * (mix(0.7, 1.5, roll.z) * (0.6 + strain))
  gape = 0.17 * strain * smoothstep(8, 30, fields.body_at(place).depth)
  Crack { left: place - half, right: place + half, gape, age, seed }
}

pub fn Crevasses.ride_currents(edit self, fields: Fields, months: F32) {
  @cracks.each((_, edit crack) => {
    crack.left += fields.velocity_at(crack.left) * months
    crack.right += fields.velocity_at(crack.right) * months
    crack.age += months / lifetime_months
    if crack.age >= 1 { crack = Crack(crack.seed +% count, crack.age - 1, fields) }
  })
}

pub fn Crevasses.draw(self, edit pass: RenderPass, fields: Fields, lens: Lens) {
  pass.draw_quads(
    @cracks,
    :alpha,
    crack => lens.turn(Quad.stroke(crack.left, crack.right, if crack.gape > 0 { 0.5 } else { 0 })),
    (pixel, crack) => {
      color = crack.color_at(pixel.uv, lens.cells_per_pixel)
      depth = fields.body_at(lens.place_of(pixel.position_2d())).depth
      color.rgb().with_alpha(color.a * smoothstep(5, 25, depth))
    },
  )
}

// One wall is in blue shadow, and the other catches the light.
fn Crack.color_at(self, uv: Vec2, blur: F32) -> Rgba {
  across = uv.y - 0.5 + (noise(vec2(uv.x * 7, F32(@seed % 997))) - 0.5) * 0.13
  half_width = @gape * 4 * uv.x * (1 - uv.x) * smoothstep(0, 0.2, @age) * smoothstep(1, 0.4, @age)
  cover = smoothstep(blur, -blur, abs(across) - half_width) * min(half_width / blur, 1)
  depths.mix(white, smoothstep(0, 0.25, across)).with_alpha(cover * 0.85)
}
