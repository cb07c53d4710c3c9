// The place, size and shape that a boulder has in the picture. The shaders draw by these, and a
// touch goes by them too.
import math { tau }
import shading { Quad, Rgb, Vec2, direction, mix, smoothstep, srgb, vec2 }
import ./chance { dice }
import ./rubble { Rock }
import ./spot { drawn_place }

const colors: List<Rgb> = Rock.all.map(rock => srgb(rock.color))

// A boulder is fully exposed on this many boulders' grit.
pub const heap_grit: F32 = 9

pub data Stone { place: Vec2, motion: Vec2, color: Rgb, radius: F32, turn: F32 }

// A boulder's size, shade and shape come from its number. `rock` is a position in `Rock.all`.
pub fn Stone.new(number: Int, rock: u32, place: Vec2, motion: Vec2) -> Stone {
  roll = dice(number)
  Stone {
    place,
    motion,
    color: colors[rock] * mix(0.7, 1.25, roll.x),
    radius: mix(0.2, 0.5, roll.y.powi(6)),
    turn: roll.z * tau,
  }
}

pub fn Stone.place_after(self, unspent: F32) -> Vec2 { drawn_place(@place, @motion, unspent) }

// A boulder that lies by itself is half sunk in the gravel, which lets the ridges stand out. `grit`
// is about how many boulders' grit lies under it.
pub fn Stone.exposed_radius(self, grit: F32) -> F32 {
  mix(0.6, 1.05, max(smoothstep(4, heap_grit, grit), smoothstep(0, 0.03, @motion.length())))
    * @radius
}

// A stone is a block with five sides. This gives the radius of one whose rim would pass through
// `offset`, and the way that its side there faces.
pub fn Stone.side_at(self, offset: Vec2) -> (F32, Vec2) {
  var outward: F32 = 0, facing = Vec2.zero()
  for side in 0..5 {
    normal = direction(@turn + F32(side) * 1.257 + (@turn * F32(side + 3)).sin() * 0.35)
    distance = offset.dot(normal) * (1.2 + (@turn * F32(side + 7)).sin() * 0.22)
    if distance > outward { (outward, facing) = (distance, normal) }
  }

  (outward, facing)
}

// A moving boulder's grit is drawn out along its path.
pub fn Stone.grit_quad(self, unspent: F32) -> Quad {
  haste = smoothstep(0, 0.16, @motion.length())
  forward = (@motion + direction(@turn) * 0.0001).normalize_or_zero()
  Quad {
    center: @place_after(unspent),
    across: forward * mix(1.5, 3.2, haste),
    down: forward.perpendicular() * mix(1.5, 0.85, haste),
  }
}

// How thick the grit is at a point of that quad, which runs from -1.0 to 1.0 each way.
pub fn grit_thickness(offset: Vec2) -> F32 { smoothstep(1, 0, offset.length()) }

// How thick this boulder's grit is at a place on the map.
pub fn Stone.grit_at(self, place: Vec2, unspent: F32) -> F32 {
  Quad { center, across, down } = @grit_quad(unspent)
  offset = place - center
  grit_thickness(
    vec2(offset.dot(across) / across.length_squared(), offset.dot(down) / down.length_squared())
  )
}
