// Bounds how far rounding can move a chance. Only claims use this, and each bound follows from
// those above it.

import ./chance { either, is_chance }

// The most that one `either`, or one product of two chances, can be off by. A float from 0 to 1 is
// rounded by about 1e-16 at most, and each of those takes a few roundings.
pub const operation_error = 1e-15

// A subject's chance is kept in several parts, and each part that a draw's chance passes through is
// a step. The proof of a step adds the errors of three `either`s and a product, and the fifth error
// leaves room for the rounding of the bounds themselves.
const step_error = 5.0 * operation_error

// The parts are the layers of a SlotChances, and then the chance that the sweep has settled. Each
// layer is a sixteenth of the last, and no Size is above 16^14.
pub const max_layers = 14
const max_steps = max_layers + 1

// The most that one draw adds to a chance's error, which is what `sample` promises. It's a round
// number that covers every step, and two more products in the formula that it's compared with.
pub const draw_error = 1e-13
claim F64(max_steps) * step_error + 2.0 * operation_error <= draw_error

// Whether `after` is `before` with one more independent `chance`, apart from the rounding of this
// many steps.
pub spec fn has_gained(before: F64, chance: F64, after: F64, steps: Int) -> Bool {
  opaque
  0 <= steps <= max_steps
    and (after > 0.0) == (before > 0.0 or chance > 0.0)
    and (1.0 - after - (1.0 - before) * (1.0 - chance)).abs() <= F64(steps) * step_error
}

// A chance that's kept in two parts can gain through either of them. Here it's through `own`.
pub proof fn gains_directly(own: F64, other: F64, chance: F64, steps: Int) {
  require is_chance(own), is_chance(other), is_chance(chance), 1 <= steps <= max_steps
  claim has_gained(own, chance, either(own, chance), steps)
  claim has_gained(either(own, other), chance, either(either(own, chance), other), steps)

  errors_add_up_directly(
    own,
    other,
    chance,
    either(own, chance),
    either(own, other),
    either(either(own, chance), other),
  )
}

// Here the other part goes from `before` to `after`, which costs one more step of rounding.
pub proof fn gains_through_other(own: F64, before: F64, chance: F64, after: F64, steps: Int) {
  require is_chance(own), is_chance(before), is_chance(chance), is_chance(after)
  require has_gained(before, chance, after, steps), steps < max_steps
  claim has_gained(either(own, before), chance, either(own, after), steps + 1)

  prove F64(steps) * step_error + 4.5 * operation_error <= F64(steps + 1) * step_error

  errors_add_up(
    own,
    before,
    chance,
    after,
    either(own, before),
    either(own, after),
    F64(steps) * step_error,
  )
}

// A chance that was within `draws` draws' error of the formula is within one more after the next.
pub proof fn error_grows_by_a_draw(
  before: F64,
  share: F64,
  after: F64,
  steps: Int,
  missed: F64,
  now_missed: F64,
  draws: Int,
) {
  require 0.0 <= before <= 1.0, 0.0 <= share <= 1.0, 0.0 <= after <= 1.0
  require 0.0 <= missed <= 1.0, 0.0 <= now_missed <= 1.0, 0 <= draws < Size.max_items()
  require has_gained(before, share, after, steps)
  require (now_missed - missed * (1.0 - share)).abs() <= operation_error
  require (1.0 - before - missed).abs() <= F64(draws) * draw_error
  claim (1.0 - after - now_missed).abs() <= F64(draws + 1) * draw_error

  // Multiplying by 1 - share can't enlarge the error so far.
  scaling_keeps_error(1.0 - before, missed, 1.0 - share, F64(draws) * draw_error)
}

spec fn is_either(a: F64, b: F64, both: F64, error: F64) -> Bool {
  0.0 <= a <= 1.0
    and 0.0 <= b <= 1.0
    and 0.0 <= both <= 1.0
    and (1.0 - both - (1.0 - a) * (1.0 - b)).abs() <= error
}

// In these two, a name such as `ab` is the chance of either `a` or `b`.
proof fn errors_add_up_directly(a: F64, b: F64, c: F64, ac: F64, ab: F64, abc: F64) {
  require is_either(a, c, ac, operation_error),
    is_either(a, b, ab, operation_error),
    is_either(ac, b, abc, operation_error)
  claim is_either(ab, c, abc, step_error)

  scaling_keeps_error(1.0 - ac, (1.0 - a) * (1.0 - c), 1.0 - b, operation_error)
}

proof fn errors_add_up(a: F64, b: F64, c: F64, bc: F64, ab: F64, abc: F64, error: F64) {
  require 0.0 <= error <= draw_error
  require is_either(b, c, bc, error),
    is_either(a, b, ab, operation_error),
    is_either(a, bc, abc, operation_error)
  claim is_either(ab, c, abc, error + 4.5 * operation_error)

  scaling_keeps_error(1.0 - ab, (1.0 - a) * (1.0 - b), 1.0 - c, operation_error)
}

proof fn scaling_keeps_error(x: F64, y: F64, factor: F64, error: F64) {
  require 0.0 <= x <= 1.0, 0.0 <= y <= 1.0, 0.0 <= factor <= 1.0, (x - y).abs() <= error
  claim (x * factor - y * factor).abs() <= error + operation_error
}
