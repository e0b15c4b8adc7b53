// Combines chances.

import ./rounding { operation_error }

// Returns the chance that at least one of two independent things happens. Unlike the usual
// 1 - (1 - a) * (1 - b), this keeps the precision of tiny chances, which give the largest weights.
pub fn either(a: F64, b: F64) -> F64 {
  claim if is_chance(a) and is_chance(b) {
    is_chance(result)
      and (result > 0.0) == (a > 0.0 or b > 0.0)
      and (1.0 - result - (1.0 - a) * (1.0 - b)).abs() <= operation_error
  }

  claim if is_chance(a) and identical(b, 0.0) { identical(result, a) }

  // The sum never rounds to more than 1, but the prover assumes the worst of each rounding.
  min(a + b * (1.0 - a), 1.0)
}

// A chance is never so near 0 that 1 over it would overflow, since no pool has 1e17 candidates.
pub spec fn is_chance(chance: F64) -> Bool { identical(chance, 0.0) or 1e-17 <= chance <= 1.0 }

pub spec fn all_are_chances(chances: [F64]) -> Bool {
  every chance in chances { is_chance(chance) }
}
