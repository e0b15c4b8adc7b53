// Draws numbers without replacement.

import random { Rng }

// Returns `count` different numbers below `limit`. Every such set is equally likely. This is
// Floyd's algorithm, whose cost doesn't depend on the limit.
pub fn draw(edit rng: Rng, count: Size, limit: Size) -> List<Int> {
  require count <= limit
  claim result.size == count
  claim every number in result { 0 <= number < limit }
  claim every i in 0..count {
    every j in 0..i { result[i] != result[j] }
  }

  var drawn = Set<Int>()
  for top in limit - count..limit {
    invariant drawn.size == top - (limit - count)
    invariant every each in drawn { 0 <= each < top }

    number = rng.below(top + 1)
    drawn.add(if drawn.has(number) { top } else { number })
  }

  drawn.keys()
}
