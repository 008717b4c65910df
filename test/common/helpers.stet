// What the scripts in test/ share.

import random { Rng }

pub data Wrong { what: Text }

pub fn check(what: Str, is_right: Bool) {
  if not is_right { fail Wrong { what } }
  Console.print("ok: {what}")
}

// Random totals, such as a measured trace would have, with a corner at almost every tick.
pub fn random_totals(edit rng: Rng, ticks: Int, most_per_tick: Int) -> List<Int> {
  var totals: List<Int> = [0]
  for tick in 0..ticks { totals.push(totals[tick] + rng.below(most_per_tick + 1)) }
  totals
}
