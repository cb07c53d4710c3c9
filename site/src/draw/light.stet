// The afternoon light that everything is seen in, and a few tools that the shaders share.
import graphics { Texture }
import shading { Rgb, Rgba, Vec2, Vec3, floor, noise, rgb, saturate, vec2, vec3 }
import ../grid

// The way to the sun across the map, and how many meters a sunbeam falls for each that it crosses.
pub const sunward: Vec2 = vec2(-0.8, -0.6)
pub const sun_slope: F32 = 0.72

const to_sun: Vec3 = Vec3.of(sunward, sun_slope).normalize_or_zero()
const sunlight: Rgb = rgb(1.3, 1.08, 0.82)
const skylight: Rgb = rgb(0.26, 0.37, 0.62)

// The light on a surface that rises by `slope`, where `sun` is 0.0 in a shadow and 1.0 out of it.
pub fn on_slope(slope: Vec2, sun: F32) -> Rgb {
  normal = Vec3.of(-slope, 1).normalize_or_zero()
  sunlight * (saturate(normal.dot(to_sun)) * sun)
    + skylight * (0.6 + 0.4 * normal.z + 0.15 * normal.xy().dot(sunward))
}

// Noise at three scales, from 0.0 to 1.0. Each is turned, which hides the noise's own grid.
pub fn mottle(at: Vec2) -> F32 {
  noise(at.rotate(vec2(0.9, 0.4))) * 0.55
    + noise(at.rotate(vec2(1.4, -1.8))) * 0.3
    + noise(at.rotate(vec2(-2.1, 5.2))) * 0.15
}

// Reads a texture that covers the map.
pub fn read_map(texture: Texture, place: Vec2) -> Rgba { texture.sample(place / grid.size) }

// Reads a texture that has a pixel for each cell, through a cubic B-spline so that the cells don't
// show. The GPU's own blending does the work of sixteen reads in four.
pub fn read_smoothly(texture: Texture, place: Vec2) -> Rgba {
  (x, y) = (spline_taps(place.x), spline_taps(place.y))
  above = read_map(texture, vec2(x.x, y.x)).mix(read_map(texture, vec2(x.y, y.x)), x.z)
  below = read_map(texture, vec2(x.x, y.y)).mix(read_map(texture, vec2(x.y, y.y)), x.z)
  above.mix(below, y.z)
}

// The two positions to read along one axis, and then the weight of the second.
fn spline_taps(position: F32) -> Vec3 {
  start = floor(position - 0.5) + 0.5
  t = position - start
  (before, near, far, after) = (spline(t + 1), spline(t), spline(t - 1), spline(t - 2))
  vec3(start - before / (before + near), start + 1 + after / (far + after), far + after)
}

// The weight that a cubic B-spline gives to a cell whose center is this far away.
pub fn spline(offset: F32) -> F32 {
  (max(2 - offset.abs(), 0).powi(3) - 4 * max(1 - offset.abs(), 0).powi(3)) / 6
}
