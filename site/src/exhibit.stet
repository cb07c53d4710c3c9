// The page's state: the valley, and what the visitor is doing to it.
import ./valley as valleys { Valley }

const months_a_second = 24.0

// `unspent` is the part of a month that has passed on the screen, but not yet in the valley.
pub var valley = Valley.with_history()
pub var warmth = 0.0
var unspent = 0.0

pub fn advance(seconds: F64) {
  @unspent += seconds * months_a_second
  while @unspent >= 1.0 {
    @valley.pass_month(@warmth)
    @unspent -= 1.0
  }
}

// The time in months, with the part of one that's under way.
pub fn now() -> F64 { F64(@valley.month) + @unspent }
