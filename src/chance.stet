// Combines chances, and says how much rounding can change them.

// Returns the chance that at least one of two independent things happens. Unlike the usual
// 1 - (1 - a) * (1 - b), this keeps the precision of tiny chances, which give the largest weights.
pub fn either(a: F64, b: F64) -> F64 {
  claim if is_chance(a) and is_chance(b) {
    is_chance(result)
      and (result > 0.0) == (a > 0.0 or b > 0.0)
      and (1.0 - result - (1.0 - a) * (1.0 - b)).abs() <= 1e-15
  }

  claim if is_chance(a) and identical(b, 0.0) { identical(result, a) }

  // The sum never rounds to more than 1, but the prover assumes the worst of each rounding.
  min(a + b * (1.0 - a), 1.0)
}

// A chance is never so near 0 that 1 over it would overflow, since no pool has 1e17 candidates.
pub spec fn is_chance(chance: F64) -> Bool { identical(chance, 0.0) or 1e-17 <= chance <= 1.0 }

pub spec fn all_are_chances(chances: [F64]) -> Bool {
  every chance in chances { is_chance(chance) }
}

// Whether `after` is `before` with one more independent `chance`, apart from the rounding of this
// many steps.
pub spec fn has_gained(before: F64, chance: F64, after: F64, steps: Int) -> Bool {
  opaque
  0 <= steps <= 99
    and (after > 0.0) == (before > 0.0 or chance > 0.0)
    and (1.0 - after - (1.0 - before) * (1.0 - chance)).abs() <= F64(steps) * 5e-15
}

// A chance that's kept in two parts can gain through either of them. Here it's through `own`.
pub proof fn gains_directly(own: F64, other: F64, chance: F64, steps: Int) {
  require is_chance(own), is_chance(other), is_chance(chance), 1 <= steps <= 99
  claim has_gained(own, chance, either(own, chance), steps)
  claim has_gained(either(own, other), chance, either(either(own, chance), other), steps)

  errors_add_up_directly(
    own,
    other,
    chance,
    either(own, chance),
    either(own, other),
    either(either(own, chance), other),
  )
}

// Here the other part goes from `before` to `after`, which costs one more step of rounding.
pub proof fn gains_through_other(own: F64, before: F64, chance: F64, after: F64, steps: Int) {
  require is_chance(own), is_chance(before), is_chance(chance), is_chance(after)
  require has_gained(before, chance, after, steps), steps < 99
  claim has_gained(either(own, before), chance, either(own, after), steps + 1)

  prove F64(steps) * 5e-15 + 4.5e-15 <= F64(steps + 1) * 5e-15

  errors_add_up(
    own,
    before,
    chance,
    after,
    either(own, before),
    either(own, after),
    F64(steps) * 5e-15,
  )
}

spec fn is_either(a: F64, b: F64, both: F64, error: F64) -> Bool {
  0.0 <= a <= 1.0
    and 0.0 <= b <= 1.0
    and 0.0 <= both <= 1.0
    and (1.0 - both - (1.0 - a) * (1.0 - b)).abs() <= error
}

// In these two, a name such as `ab` is the chance of either `a` or `b`.
proof fn errors_add_up_directly(a: F64, b: F64, c: F64, ac: F64, ab: F64, abc: F64) {
  require is_either(a, c, ac, 1e-15), is_either(a, b, ab, 1e-15), is_either(ac, b, abc, 1e-15)
  claim is_either(ab, c, abc, 5e-15)

  scaling_keeps_error(1.0 - ac, (1.0 - a) * (1.0 - c), 1.0 - b, 1e-15)
}

proof fn errors_add_up(a: F64, b: F64, c: F64, bc: F64, ab: F64, abc: F64, error: F64) {
  require 0.0 <= error <= 1e-12
  require is_either(b, c, bc, error), is_either(a, b, ab, 1e-15), is_either(a, bc, abc, 1e-15)
  claim is_either(ab, c, abc, error + 4.5e-15)

  scaling_keeps_error(1.0 - ab, (1.0 - a) * (1.0 - b), 1.0 - c, 1e-15)
}

pub proof fn scaling_keeps_error(x: F64, y: F64, factor: F64, error: F64) {
  require 0.0 <= x <= 1.0, 0.0 <= y <= 1.0, 0.0 <= factor <= 1.0, (x - y).abs() <= error <= 99.0
  claim (x * factor - y * factor).abs() <= error + 1e-15
}
