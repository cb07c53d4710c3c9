// The climate that the valley has while nobody is setting it. It warms in steps, so the tip pauses
// and leaves a ridge at each, and then it cools and the glacier grows back.

data Spell { years: Int, warmth: F64 }

const cycle: [Spell; _] = [
  Spell { years: 70, warmth: -1.0 },
  Spell { years: 32, warmth: 0.0 },
  Spell { years: 50, warmth: 1.0 },
  Spell { years: 50, warmth: 2.0 },
  Spell { years: 50, warmth: 3.2 },
]

// The page opens this many months in, as the glacier is drawing back from its second ridge.
pub const opening_month = 106 * 12

pub fn warmth_in(month: Int) -> F64 {
  var year = month / 12 % cycle.sum(spell => spell.years)
  for spell in cycle {
    if year < spell.years { return spell.warmth }
    year -= spell.years
  }

  panic("the spells fill the cycle")
}

expect warmth_in(70 * 12 - 1) == -1.0 and warmth_in(70 * 12) == 0.0
expect warmth_in(252 * 12 - 1) == 3.2 and warmth_in(252 * 12) == -1.0
