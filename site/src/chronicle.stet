// Where the tip has been, in each month of a valley's life.
import ./grid { cell_meters }

// `tips` has the tip for each month so far, in steps along the middle from the valley's head.
pub type Chronicle { pub readonly tips: List<Int> } where tips.size > 0

// In month 0 there's no ice yet.
pub fn Chronicle.new() -> Chronicle { Chronicle { tips: [0] } }

pub fn Chronicle.tip(self) -> Int { @tips[@tips.size - 1] }

// The meters that the tip has advanced since a month, which are negative if it has melted back.
pub fn Chronicle.advance_since(self, month: Int) -> Int { (@tip() - @tips[month]) * cell_meters }

pub fn Chronicle.record(edit self, tip: Int) {
  claim @tips == old @tips + [tip]

  @tips.push(tip)
}
