// Draws numbers without replacement.

import random { Rng }

// Returns `count` different numbers below `limit`. Every such set is equally likely. This is
// Floyd's algorithm, whose cost doesn't depend on the limit.
pub fn draw(edit rng: Rng, count: Size, limit: Size) -> List<Int> {
  require count <= limit

  var drawn = Set<Int>()
  for top in limit - count..limit {
    number = rng.below(top + 1)
    drawn.add(if drawn.has(number) { top } else { number })
  }

  drawn.keys()
}
