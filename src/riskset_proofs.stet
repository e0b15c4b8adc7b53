// Facts about counting, which carry the modules' claims about slots over to subjects.

part of riskset

spec fn are_different(numbers: [Size]) -> Bool {
  every i in 0..numbers.size {
    every j in 0..i { numbers[j] != numbers[i] }
  }
}

proof fn ordering_is_complete(order: [Size], size: Int) {
  require is_ordering(order, size)
  claim are_different(order) and every profile in order { profile < size }
  claim every profile in 0..size {
    any each in order { each == profile }
  }
}

// Whether `latest` has, for each subject, a profile of its own with its traits at this time.
spec fn are_current(latest: [Size], profiles: [Profile], subjects: [Subject], time: Int) -> Bool {
  latest.size == subjects.size and every subject, at in latest {
    at < profiles.size
      and profiles[at].subject == subject
      and profiles[at].traits == traits_at(subjects[subject], time)
  }
}

// Of a subject's profiles that have begun by `time`, the last in the list has its traits then.
proof fn latest_profiles_are_current(
  latest: [Size],
  profiles: [Profile],
  subjects: [Subject],
  design: Design,
  time: Int,
) {
  require are_profiles_of(profiles, subjects), latest.size == subjects.size
  require every subject in subjects { is_usable(subject, subjects[0], design) }
  require every subject, at in latest {
    at < profiles.size and profiles[at].subject == subject and profiles[at].since <= time
  }

  require every at, profile in profiles {
    profile.subject < latest.size and (profile.since > time or at <= latest[profile.subject])
  }

  claim are_current(latest, profiles, subjects, time)
}

proof fn pool_has_the_candidates(
  pool: Pool,
  flags: [Int],
  order: [Size],
  latest: [Size],
  profiles: [Profile],
  subjects: [Subject],
  design: Design,
  case: Case,
) {
  require is_ordering(order, profiles.size), are_current(latest, profiles, subjects, case.time)
  require every profile in profiles { profile.subject < subjects.size }
  require every slot, at in order {
    at < profiles.size
      and is_member(pool.runs, flags, slot)
        == (latest[profiles[at].subject] == at
          and is_candidate(subjects, design, case, profiles[at].subject))
  }

  claim members_before(pool.runs, flags, profiles.size) == count_candidates(subjects, design, case)

  counts_agree(
    order,
    profiles.size,
    slot => is_member(pool.runs, flags, slot),
    at => is_latest_of_one(
      at,
      latest,
      profiles,
      subjects.size,
      subject => is_candidate(subjects, design, case, subject),
    ),
  )

  each_subject_counts_once(
    latest,
    profiles,
    subjects.size,
    subject => is_candidate(subjects, design, case, subject),
  )
}

// Whether this is the latest profile of a subject below `limit` that passes.
spec fn is_latest_of_one(
  at: Int,
  latest: [Size],
  profiles: [Profile],
  limit: Int,
  passes: fn(Int) -> Bool,
) -> Bool {
  profiles.get(at) is some(profile)
    and profile.subject < min(limit, latest.size)
    and latest[profile.subject] == at
    and passes(profile.subject)
}

proof fn each_subject_counts_once(
  latest: [Size],
  profiles: [Profile],
  limit: Int,
  passes: fn(Int) -> Bool,
) {
  require 0 <= limit <= latest.size
  require every subject, at in latest { at < profiles.size and profiles[at].subject == subject }
  claim range_list(0, profiles.size)
      .count(at => is_latest_of_one(at, latest, profiles, limit, passes))
    == range_list(0, limit).count(passes)
  decreases limit

  if limit > 0 {
    each_subject_counts_once(latest, profiles, limit - 1, passes)
    count_differs_at(
      range_list(0, profiles.size),
      latest[limit - 1],
      at => is_latest_of_one(at, latest, profiles, limit, passes),
      at => is_latest_of_one(at, latest, profiles, limit - 1, passes),
    )
  }
}

proof fn no_candidate_is_left_out(
  controls: [Size],
  subjects: [Subject],
  design: Design,
  case: Case,
) {
  require is_ascending(controls)
  require every control in controls { is_candidate(subjects, design, case, control) }
  claim if controls.size == count_candidates(subjects, design, case) {
    has_every_candidate(controls, subjects, design, case)
  }

  none_is_left_out(
    controls,
    subjects.size,
    subject => is_candidate(subjects, design, case, subject),
  )
}

proof fn counts_agree(
  order: [Size],
  size: Int,
  by_slot: fn(Int) -> Bool,
  by_profile: fn(Int) -> Bool,
) {
  require is_ordering(order, size)
  require every slot, profile in order { by_slot(slot) == by_profile(profile) }
  claim range_list(0, size).count(by_slot) == range_list(0, size).count(by_profile)

  prove range_list(0, size).count(by_slot) == order.map(each => Int(each)).count(by_profile)
}

// A list that has as many different passing numbers as there are must have them all.
proof fn none_is_left_out(numbers: [Size], limit: Int, passes: fn(Int) -> Bool) {
  require is_ascending(numbers), every number in numbers { number < limit and passes(number) }
  claim numbers.size <= range_list(0, limit).count(passes)
  claim if numbers.size == range_list(0, limit).count(passes) {
    every each in 0..limit {
      if passes(each) {
        any number in numbers { number == each }
      }
    }
  }

  decreases limit

  if limit > 0 {
    if numbers.last() is some(last) and last == limit - 1 {
      none_is_left_out(numbers[..numbers.size - 1], limit - 1, passes)
    } else {
      none_is_left_out(numbers, limit - 1, passes)
    }
  }
}

// The formula holds for one more set if just that set's candidates gain its share of controls.
proof fn formula_takes_a_set(
  before: F64,
  after: F64,
  steps: Int,
  subject: Int,
  sets: [MatchedSet],
  set: MatchedSet,
  subjects: [Subject],
  design: Design,
) {
  require follows_the_formula(before, subject, sets, subjects, design), is_chance(after)
  require sets.size < Size.max_items()
  require if was_a_candidate(subject, set, subjects, design) {
    1 <= set.controls.size <= set.candidates
      and has_gained(before, F64(set.controls.size) / F64(set.candidates), after, steps)
  } else {
    identical(after, before)
  }

  claim follows_the_formula(after, subject, sets + [set], subjects, design)

  if was_a_candidate(subject, set, subjects, design) {
    draws = sets.count(each => was_a_candidate(subject, each, subjects, design))
    share = F64(set.controls.size) / F64(set.candidates)
    missed = chance_of_being_missed(subject, sets, subjects, design)
    now_missed = chance_of_being_missed(subject, sets + [set], subjects, design)
    prove 0.0 < share <= 1.0
    prove (now_missed - missed * (1.0 - share)).abs() <= operation_error
    error_grows_by_a_draw(before, share, after, steps, missed, now_missed, draws)
  }
}

proof fn only_first_events_have_sets(sets: [MatchedSet], subjects: [Subject], design: Design) {
  require has_the_events_due(sets, [], subjects, design),
    every set in sets { set.case < subjects.size }
  claim if design.repeat_events is :skip { are_first_events(sets, subjects) }

  if design.repeat_events is :skip {
    prove every set in sets {
      count_sets(sets, set.case, set.time) == 1
        and rules.is_first_event(subjects[set.case], set.time)
    }
  }
}
