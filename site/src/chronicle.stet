// Where the tip has been in each month of a valley's life, and the ridges that it has left. Tips
// are in steps along the middle, from the valley's head.
import shading { Vec2 }
import ./grid
import ./ice { Ice }
import ./rubble { Boulder, Rubble }
import ./spot { Spot }
import ./survey { Survey }

// A pause lasts this many months, in which the tip is never more than `pause_slack` steps short.
const pause_months = 180
const pause_slack = 3

// A ridge has at least this many boulders on the ground, within `ridge_reach` centimeters.
const ridge_boulders = 10
const ridge_reach = 30_000

// The tip melted back from `tip` in the month `left_in`.
pub data Ridge { tip: Int, left_in: Int }

// A drift carried the tip on to `tip` partway through a month, when `boulders` had fallen so far.
data Leap { tip: Int, month: Int, boulders: Int }

// `tips` has the tip for each month so far, as that month's flow and weather left it. `ridges` has
// those that still stand, oldest first.
pub type Chronicle {
  pub readonly tips: List<Int>,
  pub readonly ridges: List<Ridge> = [],
  leaps: List<Leap> = [],
} where tips.size > 0
  claim every tip in @tips { tip >= 0 }
  // The tip really paused at each ridge, and really left it in that month.
  claim every ridge in @ridges { ends_pause(@tips, ridge) }

// In month 0 there's no ice yet.
pub fn Chronicle.new() -> Chronicle { Chronicle { tips: [0] } }

// The tip as the latest month left it, before any drift since.
pub fn Chronicle.tip_at_month_end(self) -> Int { @tips[@tips.size - 1] }

// Where the tip was when the boulder with this number fell, in this month.
pub fn Chronicle.tip_at_fall(self, number: Int, month: Int) -> Int {
  claim @has_leap_in(month) or result == @tips[month]

  @leaps.last_where(leap => leap.month == month and leap.boulders <= number)?.tip else @tips[month]
}

pub spec fn Chronicle.has_leap_in(self, month: Int) -> Bool {
  any leap in @leaps { leap.month == month }
}

// The last step of the middle that had ice.
pub fn Ridge.place(self, survey: Survey) -> Vec2 { survey.middle[@tip - 1] }

pub fn Ridge.is_bare(self, survey: Survey, ice: Ice) -> Bool {
  ice.depth(grid.cell_at(@place(survey))) == 0
}

// Call this once a month's ice and boulders have moved.
pub fn Chronicle.record(edit self, survey: Survey, ice: Ice, fallen: Rubble) {
  spec latest = Ridge { tip: old @tip_at_month_end(), left_in: old @tips.size }
  claim @tips == old @tips + [survey.find_tip(ice)] and @leaps == old @leaps

  // A ridge is dated just when a pause ends short of the map's edge, with ten boulders close by.
  claim @ridges.has(latest)
    == (ends_pause(@tips, latest)
      and latest.tip < survey.middle.size
      and latest.is_bare(survey, ice)
      and fallen.boulders.count(boulder => lies_near(boulder, Spot.nearest(latest.place(survey))))
        >= 10)

  // An earlier one stays just until ice covers it, and never comes back.
  claim every ridge in old @ridges { @ridges.has(ridge) == ridge.is_bare(survey, ice) }
  claim every ridge in @ridges { ridge == latest or (old @ridges).has(ridge) }

  left = Ridge { tip: @tip_at_month_end(), left_in: @tips.size }
  tip = survey.find_tip(ice)
  if tip < left.tip < survey.middle.size and has_paused(@tips, left.tip) {
    spot = Spot.nearest(left.place(survey))
    if fallen.boulders.count(boulder => lies_near(boulder, spot)) >= ridge_boulders {
      @ridges.push(left)
    }
  }

  // This takes the new one too, if the glacier only broke higher up and left ice lying there.
  @ridges.retain(ridge => ridge.is_bare(survey, ice))
  @tips.push(tip)
}

// Call this once a drift has settled, between two months.
pub fn Chronicle.record_drift(edit self, survey: Survey, ice: Ice, fallen: Rubble) {
  claim @tips == old @tips
  claim @ridges == (old @ridges).filter(ridge => ridge.is_bare(survey, ice))

  // The next boulder to fall is compared with the tip as it is now, and no earlier one is.
  claim @tip_at_fall(fallen.boulders.size, @tips.size - 1) == survey.find_tip(ice)
  claim every number in 0..fallen.boulders.size {
    every month in 0..@tips.size {
      @tip_at_fall(number, month) == (old self).tip_at_fall(number, month)
    }
  }

  @ridges.retain(ridge => ridge.is_bare(survey, ice))
  leap = Leap { tip: survey.find_tip(ice), month: @tips.size - 1, boulders: fallen.boulders.size }
  if leap.tip != @tip_at_fall(leap.boulders, leap.month) { @leaps.push(leap) }
}

fn has_paused(tips: [Int], place: Int) -> Bool {
  tips.size >= pause_months
    and tips[tips.size - pause_months..].all(tip => place - pause_slack <= tip <= place)
}

fn lies_near(boulder: Boulder, spot: Spot) -> Bool {
  spec squared = (boulder.at.x - spot.x) * (boulder.at.x - spot.x)
    + (boulder.at.y - spot.y) * (boulder.at.y - spot.y)
  claim result == (boulder.stage is :rolling | :resting and squared <= 300 * 100 * 300 * 100)

  boulder.stage != :carried and boulder.at.is_within(ridge_reach, spot)
}

// ## What the claims mean

// Each ridge is short of the map's edge, and has no ice on it.
pub spec fn Chronicle.has_only_bare_ridges(self, survey: Survey, ice: Ice) -> Bool {
  every ridge in @ridges {
    ridge.tip < survey.middle.size and ridge.is_bare(survey, ice)
  }
}

// Nothing but ice takes a ridge away.
pub spec fn Chronicle.keeps_bare_ridges(
  self,
  earlier: Chronicle,
  survey: Survey,
  ice: Ice,
) -> Bool {
  every ridge in earlier.ridges {
    if ridge.is_bare(survey, ice) { @ridges.has(ridge) }
  }
}

// A ridge only appears as its own month passes, so none is ever brought back.
pub spec fn Chronicle.dates_no_ridge_late(self, now: Int, earlier: Chronicle, then: Int) -> Bool {
  every ridge in @ridges {
    earlier.ridges.has(ridge) or (now != then and ridge.left_in == now)
  }
}

// The tip melted back from the ridge in its month. For the whole 15 years before, it was never
// beyond that place, nor over 150 meters short of it.
spec fn ends_pause(tips: [Int], ridge: Ridge) -> Bool {
  15 * 12 <= ridge.left_in < tips.size
    and tips[ridge.left_in] < ridge.tip
    and tips[ridge.left_in - 1] == ridge.tip
    and every month in ridge.left_in - 15 * 12..ridge.left_in {
      0 <= (ridge.tip - tips[month]) * 50 <= 150
    }
}
