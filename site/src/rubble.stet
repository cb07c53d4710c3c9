// The boulders, and the rules that they keep. Other modules say how far each one is pushed, but
// they can't remove one, pick one up or set one down.
import ./ice { Ice }
import ./spot { Shift, Spot, Waypoint }

// Every boulder is kept for good, so the cliffs only have this many to give.
pub const supply = 200_000

// A route's waypoints are about this many centimeters apart.
const waypoint_spacing = 12_000

// A rest lasts until the boulder is over this many centimeters from where it began.
const rest_radius = 5000

pub table Rock | label: Str         | color: u32 {
  quartz       | "Rose quartz"      | 0xff5c9e
  basalt       | "Black basalt"     | 0x2a2830
  jasper       | "Red jasper"       | 0xd2452c
  sandstone    | "Gold sandstone"   | 0xe8a62e
  serpentine   | "Green serpentine" | 0x1f9c7c
  slate        | "Blue slate"       | 0x3f62c9
  porphyry     | "Purple porphyry"  | 0x8a54a8
  gneiss       | "Gray gneiss"      | 0x6e6660
}

pub type Stage = rolling | carried | resting

// Where a boulder came to rest, and in which month. Snow or ice may have nudged it since.
pub data Rest { spot: Spot, began_in: Int }

// `motion` is its latest move, and `fell_in` is the month of its first. `rest` is the one that's
// still going on, and `months_in_past_rests` adds up those that are over.
pub type Boulder {
  pub readonly rock: Rock,
  pub readonly at: Spot,
  pub readonly stage: Stage,
  pub readonly motion: Shift = Shift {},
  pub readonly fell_in: Int,
  pub readonly rest: Rest? = none,
  pub readonly months_in_past_rests: Int = 0,
  pub readonly route: List<Waypoint>,
} where route.size > 0
  // Its route keeps up with it: that ends within 120 meters of it, and has no gap of 225.
  claim @at.distance_to(Spot.of_waypoint(@route[@route.size - 1])) < 12_000
  claim every k in 1..@route.size {
    Spot.of_waypoint(@route[k - 1]).distance_to(Spot.of_waypoint(@route[k])) < 22_500
  }
  // It's never in a rest that it has left behind.
  claim if @rest is some(rest) { @at.is_within(rest_radius, rest.spot) }
  // One that's resting is still, and that time counts as a rest.
  claim if @stage == :resting { @motion == Shift {} and @rest is not none }

// The months from its fall until `now`, leaving out every rest.
pub fn Boulder.months_traveled(self, now: Int) -> Int {
  (@rest?.began_in else now) - @fell_in - @months_in_past_rests
}

// The whole of the rest that's still going on, if there is one.
pub fn Boulder.months_in_present_rest(self, now: Int) -> Int {
  claim result == if @rest is some(rest) { now - rest.began_in } else { 0 }

  now - (@rest?.began_in else now)
}

// A boulder's position in the list is its number, which never changes.
pub type Rubble { pub readonly boulders: List<Boulder> }
  claim @boulders.size <= supply

pub fn Rubble.new() -> Rubble { Rubble { boulders: [] } }

// Lets a boulder fall, unless the supply has run out.
pub fn Rubble.let_fall(edit self, rock: Rock, at: Spot, ice: Ice, month: Int) {
  spec count = old @boulders.size
  claim @boulders.size == (if count < supply { count + 1 } else { count })
  claim every k in 0..count { @boulders[k] == (old @boulders)[k] }
  claim if count < supply {
    @boulders[count].rock == rock
      and @boulders[count].at == at
      and @boulders[count].fell_in == month
      and @boulders[count].rest is none
      and @boulders[count].months_traveled(month) == 0
      and @boulders[count].route == [at.waypoint()]
  }

  if @boulders.size >= supply { return }
  stage = next_stage(ice.depth(at.cell()) > 0, true)
  @boulders.push(Boulder { rock, at, stage, fell_in: month, route: [at.waypoint()] })
}

// Snow has settled between two months, so any boulder that now has ice beneath it is riding that.
pub fn Rubble.take_aboard(edit self, ice: Ice) {
  claim @boulders.size == old @boulders.size
  claim every k, before in old @boulders {
    is_on_ice = has_ice_beneath(before, ice)
    @boulders[k] == Boulder { ..before, stage: if is_on_ice { :carried } else { before.stage } }
  }

  for edit boulder in @boulders {
    if ice.depth(boulder.at.cell()) > 0 { boulder.stage = :carried }
  }
}

// Moves each boulder that isn't resting by what `push` gives for it.
pub fn Rubble.pass_month(edit self, ice: Ice, month: Int, push: pure fn(Int, Boulder) -> Shift) {
  // No boulder disappears, turns into another or forgets where it has been.
  claim @boulders.size == old @boulders.size
  claim every k, before in old @boulders { is_same_boulder(before, @boulders[k]) }

  claim is_set_down_only_where_ice_is_gone(old self, self, ice)
  claim @is_carried_just_when_on(ice)

  // A ridge stays where it was left, until the ice comes back for it.
  claim every k, before in old @boulders {
    if before.stage == :resting { @boulders[k].at == before.at }
  }

  // Any other boulder goes just where it's pushed.
  claim every k, before in old @boulders {
    if before.stage != :resting { @boulders[k].at == before.at.moved(push(k, before)) }
  }

  // Its motion is the move that it really made, and its rests begin and end when they should.
  claim every k, before in old @boulders { records_its_move(before, @boulders[k]) }
  claim every k, before in old @boulders { records_its_rests(before, @boulders[k], month) }

  for number, edit boulder in @boulders {
    if boulder.stage != :resting { boulder.move(push(number, boulder), month) }
    stage = next_stage(ice.depth(boulder.at.cell()) > 0, boulder.motion != Shift {})
    if stage == :resting and boulder.rest is none {
      boulder.rest = Rest { spot: boulder.at, began_in: month }
    }

    boulder.stage = stage
  }
}

table next_stage(is_on_ice: Bool, is_moving: Bool) -> Stage {
  true  | _     => :carried
  false | true  => :rolling
  false | false => :resting
}

fn Boulder.move(edit self, shift: Shift, month: Int) {
  proved require @stage != :resting

  reached = @at.moved(shift)
  @motion = Shift { x: reached.x - @at.x, y: reached.y - @at.y }
  @at = reached
  if @rest is some(rest) and not reached.is_within(rest_radius, rest.spot) {
    @months_in_past_rests += month - rest.began_in
    @rest = none
  }

  last = Spot.of_waypoint(@route[@route.size - 1])
  if (@at.x - last.x).abs() + (@at.y - last.y).abs() >= waypoint_spacing {
    @route.push(@at.waypoint())
  }
}

// ## What the claims mean

// Every earlier boulder is still here with its number, its rock and all of the route that it had.
pub spec fn no_boulder_disappears(earlier: Rubble, later: Rubble) -> Bool {
  later.boulders.size >= earlier.boulders.size and every k, before in earlier.boulders {
    later.boulders[k].rock == before.rock
      and later.boulders[k].fell_in == before.fell_in
      and before.route.is_prefix_of(later.boulders[k].route)
  }
}

spec fn has_ice_beneath(boulder: Boulder, ice: Ice) -> Bool {
  ice.surface[boulder.at.cell()] > ice.bed[boulder.at.cell()]
}

spec fn is_on_bare_ground(boulder: Boulder, ice: Ice) -> Bool {
  ice.surface[boulder.at.cell()] == ice.bed[boulder.at.cell()]
}

// No boulder is left lying while ice flows past it, and none is carried by ice that isn't there.
pub spec fn Rubble.is_carried_just_when_on(self, ice: Ice) -> Bool {
  every boulder in @boulders { (boulder.stage == :carried) == has_ice_beneath(boulder, ice) }
}

pub spec fn is_set_down_only_where_ice_is_gone(earlier: Rubble, later: Rubble, ice: Ice) -> Bool {
  every k, before in earlier.boulders {
    after = later.boulders[k]
    if before.stage == :carried and after.stage != :carried { is_on_bare_ground(after, ice) }
  }
}

// A carried boulder only reaches bare ground that's no higher than the surface that it leaves.
pub spec fn Rubble.is_never_lifted_onto_bare_ground(self, earlier: Rubble, ice: Ice) -> Bool {
  every k, before in earlier.boulders {
    after = @boulders[k]
    if before.stage == :carried and is_on_bare_ground(after, ice) {
      ice.bed[after.at.cell()] <= ice.surface[before.at.cell()]
    }
  }
}

// Time that a boulder spends in a rest never counts as travel, and any other time does.
pub spec fn Rubble.never_counts_rest_as_travel(self, now: Int, earlier: Rubble, then: Int) -> Bool {
  every k, before in earlier.boulders {
    @boulders[k].months_traveled(now) - before.months_traveled(then)
      == if before.rest is none { now - then } else { 0 }
  }
}

// No boulder has come, gone or changed, except that some may have been taken aboard the ice.
pub spec fn Rubble.is_unmoved_since(self, earlier: Rubble) -> Bool {
  @boulders.size == earlier.boulders.size and every k, before in earlier.boulders {
    @boulders[k] == before or @boulders[k] == Boulder { ..before, stage: :carried }
  }
}

spec fn is_same_boulder(before: Boulder, after: Boulder) -> Bool {
  after.rock == before.rock
    and after.fell_in == before.fell_in
    and (after.route == before.route or after.route == before.route + [after.at.waypoint()])
}

pub spec fn records_its_move(before: Boulder, after: Boulder) -> Bool {
  after.motion.x == after.at.x - before.at.x and after.motion.y == after.at.y - before.at.y
}

// A rest begins when a boulder comes to rest, and lasts until it's over 50 meters from that spot.
pub spec fn records_its_rests(before: Boulder, after: Boulder, month: Int) -> Bool {
  rest = before.rest else {
    return after.months_in_past_rests == before.months_in_past_rests
      and after.rest
        == if after.stage == :resting {
          some(Rest { spot: after.at, began_in: month })
        } else {
          none
        }
  }

  (east, south) = (after.at.x - rest.spot.x, after.at.y - rest.spot.y)
  if east * east + south * south > 50 * 100 * 50 * 100 {
    after.rest is none
      and after.months_in_past_rests == before.months_in_past_rests + month - rest.began_in
  } else {
    after.rest == rest and after.months_in_past_rests == before.months_in_past_rests
  }
}
