// How far a boulder moves in a month, whether it's riding the ice or rolling on the ground. Each
// boulder's quirks come from its number.
import shading { Vec2, mix, random, smoothstep, vec2 }
import ./flow { Currents }
import ./grid
import ./ice { Ice }
import ./rubble { Boulder }
import ./spot { Shift, Spot }

// A boulder can lie on a slope that's as steep as this.
const resting_slope: F32 = 0.45

pub fn push(number: Int, boulder: Boulder, ice: Ice, currents: Currents, snow_line: F32) -> Shift {
  claim if boulder.stage == :carried { not meets_bank(boulder.at, result, ice) }

  if boulder.stage != :carried { return Shift.nearest(roll(number, boulder, ice)) }
  velocity = currents.at(boulder.at.place())
  slip = velocity.perpendicular() * sideslip(number, boulder, ice, snow_line)
  ride = Shift.nearest(velocity + slip)
  if not meets_bank(boulder.at, ride, ice) { return ride }

  // Against a bank it doesn't slip, since that could cancel what's left of the ice's pull.
  along_bank(boulder.at, Shift.nearest(velocity), ice)
}

// A bank is bare ground that stands above the surface that a boulder would be leaving.
pub fn meets_bank(from: Spot, shift: Shift, ice: Ice) -> Bool {
  reached = from.moved(shift).cell()
  ice.depth(reached) == 0 and ice.bed[reached] > ice.surface[from.cell()]
}

// What's left of a move once a bank has stopped the part that runs into it.
fn along_bank(from: Spot, shift: Shift, ice: Ice) -> Shift {
  claim not meets_bank(from, result, ice)

  (east, south) = (Shift { x: shift.x }, Shift { y: shift.y })
  (longer, shorter) = if shift.x.abs() >= shift.y.abs() { (east, south) } else { (south, east) }
  [shift, longer, shorter].first_where(part => not meets_bank(from, part, ice)) else Shift {}
}

// A stripe shades the ice beneath it, and is left standing as the ice around it melts thin. Its
// boulders slip off to either side, so it fans out toward the tip.
fn sideslip(number: Int, boulder: Boulder, ice: Ice, snow_line: F32) -> F32 {
  cell = boulder.at.cell()
  thawing = smoothstep(150, 400, snow_line - F32(ice.surface[cell]) / 1000)
  thinness = smoothstep(100, 40, F32(ice.depth(cell)) / 1000)
  (random(-number) - 0.5) * 0.75 * thawing * thinness
}

// A loose boulder gathers speed on any slope that's too steep for it. Some are rounder than others
// and coast farther, which gives a ridge its width.
fn roll(number: Int, boulder: Boulder, ice: Ice) -> Vec2 {
  downhill = fall_at(boulder.at.place(), ice)
  pull = downhill.normalize_or_zero() * (max(downhill.length() - resting_slope, 0) * 0.25)
  motion = boulder.motion.cells() * mix(0.3, 0.93, random(number).sqrt()) + pull
  if motion.length() < 0.005 { Vec2.zero() } else { motion }
}

// The way downhill, with the slope as its length.
fn fall_at(place: Vec2, ice: Ice) -> Vec2 {
  vec2(fall_along(vec2(1, 0), place, ice), fall_along(vec2(0, 1), place, ice))
}

fn fall_along(step: Vec2, place: Vec2, ice: Ice) -> F32 {
  drop = ice.surface[grid.cell_at(place - step)] - ice.surface[grid.cell_at(place + step)]
  F32(drop) / (2000 * grid.cell_meters)
}
