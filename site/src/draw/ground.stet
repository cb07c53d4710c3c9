// The color of the land where there's no ice: rock, meadow, water and lying snow.
import shading { Rgb, Vec2, noise, saturate, smoothstep, srgb, vec2 }
import ./light { mottle }
import ./relief { Bedrock }

const dark_rock = srgb(0x645f6c)
const pale_rock = srgb(0xa8917e)
pub const gravel = srgb(0x9d968c)
const high_meadow = srgb(0xaba35c)
const low_meadow = srgb(0x679a52)
const shallows = srgb(0x7fe0dc)
const deep_water = srgb(0x1d8fa6)
pub const snow = srgb(0xf6f9fc)

const lake_altitude: F32 = 1706

// The ground's own color, before it's lit.
pub fn soil(place: Vec2, rock: Bedrock, years_bare: F32) -> Rgb {
  grain = mottle(place * 1.9)
  strata = noise(vec2(rock.altitude * 0.022 + rock.patch * 4, place.x * 0.03))
  cliff = dark_rock.mix(pale_rock, strata * 0.4 + grain * 0.25 + rock.patch * 0.35)
  bare = gravel.mix(cliff, smoothstep(0.15, 0.7, rock.slope.length() + rock.above_floor / 900))

  // Grass climbs highest on gentle slopes and in gullies.
  harshness =
    rock.altitude + rock.slope.length() * 420 - rock.hollow * 260 + (grain - rock.patch) * 260
  grass = low_meadow.mix(high_meadow, saturate((harshness - 1750) / 1100 + rock.patch * 1.2 - 0.5))
  cover = smoothstep(2950, 2600, harshness) * smoothstep(0.7, 1.7, rock.from_stream + grain * 0.6)

  // The ice leaves bare gravel and scoured rock, which take decades to turn green.
  recovery = smoothstep(6, 95, years_bare * (0.4 + rock.patch * 0.7 + grain * 0.5))
  bare.mix(gravel, 0.55).mix(bare.mix(grass, cover), recovery) * (0.85 + grain * 0.3)
    * (1 - saturate(rock.hollow) * 0.35)
}

// How much of the ground is under a dusting of snow, which lies on ledges and in gullies.
pub fn dusting(rock: Bedrock, snow_line: F32) -> F32 {
  cold = smoothstep(-150, 650, rock.altitude - snow_line)
  smoothstep(
    0,
    0.16,
    cold * 1.3 - 0.72 - rock.slope.length() * 0.8 + min(rock.hollow, 0.6) * 0.5 + rock.patch * 0.3,
  )
}

// How much of this place is under a stream or the lake.
pub fn wetness(rock: Bedrock) -> F32 {
  width = 0.52 + smoothstep(2900, 1800, rock.altitude) * 0.08
  stream = smoothstep(width + 0.05, width - 0.03, rock.from_stream)
  max(stream, smoothstep(0.2, -0.2, lake_height(rock)))
}

fn lake_height(rock: Bedrock) -> F32 { rock.altitude + (rock.patch - 0.5) * 9 - lake_altitude }

// Meltwater is turquoise, from the rock that the ice has ground to flour.
pub fn water(place: Vec2, rock: Bedrock, seconds: F32) -> Rgb {
  ripples = noise(place * 3.1 - vec2(seconds * 2.5, 0))
    * noise(place.rotate(vec2(2, 1.2)) + vec2(0, seconds))
  shallows.mix(deep_water, 0.5 + 0.5 * smoothstep(1, -13, lake_height(rock))) + ripples * 0.05
}
