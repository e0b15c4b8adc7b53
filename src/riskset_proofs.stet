// Facts about counting, which carry the modules' claims about slots over to subjects.

part of riskset

spec fn are_different(numbers: [Size]) -> Bool {
  every i in 0..numbers.size {
    every j in 0..i { numbers[j] != numbers[i] }
  }
}

proof fn ordering_is_complete(order: [Size], size: Int) {
  require is_ordering(order, size)
  claim are_different(order) and every subject in order { subject < size }
  claim every subject in 0..size {
    any each in order { each == subject }
  }
}

proof fn pool_has_the_candidates(
  pool: Pool,
  flags: [Int],
  order: [Size],
  subjects: [Subject],
  design: Design,
  case: Case,
) {
  require is_ordering(order, subjects.size)
  require every slot, subject in order {
    is_member(pool.runs, flags, slot) == is_candidate(subjects, design, case, subject)
  }

  claim members_before(pool.runs, flags, subjects.size) == count_candidates(subjects, design, case)

  counts_agree(
    order,
    subjects.size,
    slot => is_member(pool.runs, flags, slot),
    subject => is_candidate(subjects, design, case, subject),
  )
}

proof fn no_candidate_is_left_out(
  controls: [Size],
  subjects: [Subject],
  design: Design,
  case: Case,
) {
  require is_ascending(controls)
  require every control in controls { is_candidate(subjects, design, case, control) }
  claim if controls.size == count_candidates(subjects, design, case) {
    has_every_candidate(controls, subjects, design, case)
  }

  none_is_left_out(
    controls,
    subjects.size,
    subject => is_candidate(subjects, design, case, subject),
  )
}

proof fn counts_agree(
  order: [Size],
  size: Int,
  by_slot: fn(Int) -> Bool,
  by_subject: fn(Int) -> Bool,
) {
  require is_ordering(order, size)
  require every slot, subject in order { by_slot(slot) == by_subject(subject) }
  claim range_list(0, size).count(by_slot) == range_list(0, size).count(by_subject)

  prove range_list(0, size).count(by_slot) == order.map(each => Int(each)).count(by_subject)
}

// A list that has as many different passing numbers as there are must have them all.
proof fn none_is_left_out(numbers: [Size], limit: Int, passes: fn(Int) -> Bool) {
  require is_ascending(numbers), every number in numbers { number < limit and passes(number) }
  claim numbers.size <= range_list(0, limit).count(passes)
  claim if numbers.size == range_list(0, limit).count(passes) {
    every each in 0..limit {
      if passes(each) {
        any number in numbers { number == each }
      }
    }
  }

  decreases limit

  if limit > 0 {
    if numbers.last() is some(last) and last == limit - 1 {
      none_is_left_out(numbers[..numbers.size - 1], limit - 1, passes)
    } else {
      none_is_left_out(numbers, limit - 1, passes)
    }
  }
}
