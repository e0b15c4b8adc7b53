// Why the sets and chances that are drawn are those that `sample` promises.

part of drawing

proof fn no_candidate_is_left_out(
  controls: [Size],
  subjects: [Subject],
  design: Design,
  case: Case,
) {
  require is_ascending(controls)
  require every control in controls { is_candidate(subjects, design, case, control) }
  claim if controls.size == count_candidates(subjects, design, case) {
    has_every_candidate(controls, subjects, design, case)
  }

  none_is_left_out(
    controls,
    subjects.size,
    subject => is_candidate(subjects, design, case, subject),
  )
}

// A list that has as many different passing numbers as there are must have them all.
proof fn none_is_left_out(numbers: [Size], limit: Int, passes: fn(Int) -> Bool) {
  require is_ascending(numbers), every number in numbers { number < limit and passes(number) }
  claim numbers.size <= range_list(0, limit).count(passes)
  claim if numbers.size == range_list(0, limit).count(passes) {
    every each in 0..limit {
      if passes(each) {
        any number in numbers { number == each }
      }
    }
  }

  decreases limit

  if limit > 0 {
    if numbers.last() is some(last) and last == limit - 1 {
      none_is_left_out(numbers[..numbers.size - 1], limit - 1, passes)
    } else {
      none_is_left_out(numbers, limit - 1, passes)
    }
  }
}

// The formula holds for one more set if just that set's candidates gain its share of controls.
proof fn formula_takes_a_set(
  before: F64,
  after: F64,
  steps: Int,
  subject: Int,
  sets: [MatchedSet],
  set: MatchedSet,
  subjects: [Subject],
  design: Design,
) {
  require follows_the_formula(before, subject, sets, subjects, design), is_chance(after)
  require sets.size < Size.max_items()
  require if was_a_candidate(subject, set, subjects, design) {
    1 <= set.controls.size <= set.candidates
      and has_gained(before, F64(set.controls.size) / F64(set.candidates), after, steps)
  } else {
    identical(after, before)
  }

  claim follows_the_formula(after, subject, sets + [set], subjects, design)

  if was_a_candidate(subject, set, subjects, design) {
    draws = sets.count(each => was_a_candidate(subject, each, subjects, design))
    share = F64(set.controls.size) / F64(set.candidates)
    missed = chance_of_being_missed(subject, sets, subjects, design)
    now_missed = chance_of_being_missed(subject, sets + [set], subjects, design)
    prove 0.0 < share <= 1.0
    prove (now_missed - missed * (1.0 - share)).abs() <= operation_error
    error_grows_by_a_draw(before, share, after, steps, missed, now_missed, draws)
  }
}

pub proof fn only_first_events_have_sets(sets: [MatchedSet], subjects: [Subject], design: Design) {
  require has_the_events_due(sets, [], subjects, design),
    every set in sets { set.case < subjects.size }
  claim if design.repeat_events is :skip { are_first_events(sets, subjects) }

  if design.repeat_events is :skip {
    prove every set in sets {
      count_sets(sets, set.case, set.time) == 1 and is_first_event(subjects[set.case], set.time)
    }
  }
}
