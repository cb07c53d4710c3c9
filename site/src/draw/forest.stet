// Spruces and larches. The ice clears them away, and they slowly follow it back.
import shading { Rgb, Vec2, floor, mix, smoothstep, srgb, vec2 }
import ../chance { dice }
import ./light
import ./relief { Bedrock }

const spruce = srgb(0x336338)
const larch = srgb(0x66883a)

// How thickly trees grow here, from 0.0 to 1.0. They keep off cliffs, and away from the water.
pub fn density(rock: Bedrock, years_bare: F32) -> F32 {
  smoothstep(2500, 1950, rock.altitude + rock.slope.length() * 220)
    * smoothstep(0.4, 0.62, rock.patch + min(rock.above_floor, 130) * 0.002)
    * smoothstep(1.2, 3, rock.from_stream) * smoothstep(1710, 1716, rock.altitude)
    * smoothstep(50, 150, years_bare)
}

// Draws trees over the ground. They stand on two lattices at different angles, so no rows show.
pub fn over(ground: Rgb, place: Vec2, thickness: F32, blur: F32) -> Rgb {
  if thickness < 0.02 { return ground }
  lower = stand(ground, place.rotate(vec2(0.7, 0.5)), thickness, blur)
  stand(lower, place.rotate(vec2(0.75, -0.2)) + 300, thickness, blur)
}

// Each square of a lattice has room for one tree and its shadow.
fn stand(ground: Rgb, at: Vec2, thickness: F32, blur: F32) -> Rgb {
  square = at.map(floor)
  roll = dice((square.x + square.y * 1000).to_int_clamped(-999_999, 999_999))
  growth = smoothstep(0, 0.3, thickness * 1.2 - roll.z)
  radius = mix(0.22, 0.32, roll.x) * growth
  offset = at - square - 0.33 - roll.xy() * 0.2

  shadow = smoothstep(blur, -blur, (offset + light.sunward * 0.2).length() - radius) * growth
  crown = smoothstep(blur, -blur, offset.length() - radius) * growth
  needles = spruce.mix(larch, smoothstep(0.6, 1, roll.y))
  lit = needles * (1 + offset.normalize_or_zero().dot(light.sunward) * 0.6)
  (ground * (1 - shadow * 0.6)).mix(lit, crown)
}
