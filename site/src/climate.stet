// The climate that the valley has while nobody is setting it. It warms in steps, so the tip pauses
// and leaves a ridge at each, and then it cools and the glacier grows back.

data Spell { years: Int, warmth: F64 }

// Each step begins with a few hot years. Without them the tip would creep back and never pause.
const cycle: [Spell; _] = [
  Spell { years: 62, warmth: -1.5 },
  Spell { years: 6, warmth: 1.4 },
  Spell { years: 30, warmth: -0.7 },
  Spell { years: 9, warmth: 1.4 },
  Spell { years: 32, warmth: 0.2 },
  Spell { years: 10, warmth: 2.6 },
  Spell { years: 32, warmth: 1.3 },
  Spell { years: 14, warmth: 4.0 },
  Spell { years: 35, warmth: 3.0 },
]

// The page opens this many months in, as the glacier is drawing back from its second ridge.
pub const opening_month = 102 * 12

pub fn warmth_in(month: Int) -> F64 {
  var year = month / 12 % cycle.sum(spell => spell.years)
  for spell in cycle {
    if year < spell.years { return spell.warmth }
    year -= spell.years
  }

  panic("the spells fill the cycle")
}

expect warmth_in(62 * 12 - 1) == -1.5 and warmth_in(62 * 12) == 1.4
expect warmth_in(230 * 12 - 1) == 3.0 and warmth_in(230 * 12) == -1.5
