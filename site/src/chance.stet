// Random numbers that are the same in the valley and in the shaders.
import shading { Vec3, random, vec3 }

// Three random numbers from 0.0 to 1.0, which depend on the seed alone.
pub fn dice(seed: Int) -> Vec3 {
  vec3(random(seed *% 3), random(seed *% 3 +% 1), random(seed *% 3 +% 2))
}
