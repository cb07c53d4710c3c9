// The climate that the valley has while nobody is setting it. It warms in steps, so the tip pauses
// and leaves a ridge at each, and then it cools and the glacier grows back.

data Spell { years: Int, warmth: F64 }

// Each step warms too far and then eases off. Otherwise the tip would creep back and never pause.
const cycle: [Spell; _] = [
  Spell { years: 62, warmth: -1.5 },
  Spell { years: 6, warmth: 1.4 },
  Spell { years: 30, warmth: -0.7 },
  Spell { years: 9, warmth: 0.7 },
  Spell { years: 8, warmth: 1.1 },
  Spell { years: 8, warmth: 1.5 },
  Spell { years: 30, warmth: 0.8 },
  Spell { years: 10, warmth: 2.0 },
  Spell { years: 10, warmth: 2.6 },
  Spell { years: 26, warmth: 2.0 },
  Spell { years: 10, warmth: 3.2 },
  Spell { years: 14, warmth: 4.0 },
  Spell { years: 27, warmth: 3.6 },
]

// The page opens this many months in, as the glacier is drawing back from its second ridge.
pub const opening_month = 102 * 12

pub fn warmth_in(month: Int) -> F64 {
  var year = month / 12 % cycle.sum(spell => spell.years)
  for spell in cycle {
    if year < spell.years { return spell.warmth }
    year -= spell.years
  }

  panic("the spells fill the cycle")
}

expect warmth_in(62 * 12 - 1) == -1.5 and warmth_in(62 * 12) == 1.4
expect warmth_in(250 * 12 - 1) == 3.6 and warmth_in(250 * 12) == -1.5
