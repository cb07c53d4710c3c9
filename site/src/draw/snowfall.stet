// The storms that visitors paint, as rolling cloud and whirling flakes. Neither has any state,
// since the time alone says where each flake is.
import gpu
import graphics { RenderPass }
import shading { Quad, Rgb, Vec2, Vec3, direction, fract, mix, rgb, smoothstep, vec2, white }
import ../grid
import ../viewport { Lens }
import ./fields { Drift, Fields }
import ./ground
import ../chance { dice }
import ./light { mottle }
import ./relief { Bedrock }

const storm_blue = rgb(0.2, 0.3, 0.56)

// Cloud is darker than the snowfields and paler than the rock, so it shows over both.
pub fn under_cloud(color: Rgb, place: Vec2, storm: F32, seconds: F32) -> Rgb {
  billow = mottle(place * 0.22 - vec2(0.5, 0.15) * seconds)
  color.mix(
    storm_blue.mix(white, billow * billow * 1.3),
    smoothstep(0, 0.9, storm) * mix(0.3, 0.85, billow),
  )
}

// A fresh drift shines through the cloud, even on a crest where such thin ice wouldn't be drawn.
// The shade around it keeps its shape plain against a white billow or a snowfield.
pub fn with_drift(color: Rgb, drift: Drift, rock: Bedrock, blur: F32) -> Rgb {
  shaded = color.mix(storm_blue * 0.5, smoothstep(0, 0.2, drift.presence) * 0.9)
  snow = ground.snow.times(light.on_slope(rock.slope, rock.sun(5)) * 0.12 + 0.93)
  color.mix(shaded.mix(snow, smoothstep(0.45 - blur, 0.45 + blur, drift.presence)), drift.freshness)
}

// There are flakes all over the map, but only those in a storm have any size.
pub type Flakes { rolls: gpu.Buffer<Vec3> }

pub fn Flakes.new() -> Flakes { Flakes { rolls: gpu.Buffer.filled_by(22_000, k => dice(k)) } }

pub fn Flakes.draw(self, edit pass: RenderPass, fields: Fields, lens: Lens, seconds: F32) {
  pass.draw_quads(
    @rolls,
    :alpha,
    roll => lens.turn(flake_quad(roll, fields, seconds)),
    (pixel, _) => white.with_alpha(smoothstep(0.5, 0.2, (pixel.uv - 0.5).length())),
  )
}

// A flake is seen from above, so it shrinks as it falls.
fn flake_quad(roll: Vec3, fields: Fields, seconds: F32) -> Quad {
  landing = roll.xy() * grid.size
  height = fract(roll.z * 37 - seconds * 0.55)
  place = landing + (vec2(-3, -1.5) + direction(roll.z * 90 + seconds * 2) * 0.8) * height
  share = smoothstep(0, 0.1, fields.storm_at(landing) - roll.z * 0.9)
  Quad.square(place, mix(0.12, 0.48, height) * smoothstep(1, 0.85, height) * share)
}
