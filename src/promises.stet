// The terms in which `sample` promises what a sample holds. No code uses them. Those that are about
// one subject alone are in rules.stet.

import ../riskset { Chosen, DroppedEvent, MatchedSet }
import ./chance { is_chance }
import ./events { Case, are_by_time_then_subject }
import ./rounding { draw_error }
import ./rules { is_at_risk, is_event_free, is_match, sets_due_at, traits_at }
import ./study { Design, Subject }

pub spec fn is_candidate(subjects: [Subject], design: Design, case: Case, subject: Int) -> Bool {
  0 <= subject < subjects.size
    and case.subject < subjects.size
    and is_at_risk(subjects[subject], case.time)
    and is_match(
      traits_at(subjects[subject], case.time),
      traits_at(subjects[case.subject], case.time),
      design.tolerances,
    )
}

pub spec fn follows_the_rules(set: MatchedSet, subjects: [Subject], design: Design) -> Bool {
  case = Case { time: set.time, subject: set.case }
  set.case < subjects.size
    and set.labels == traits_at(subjects[set.case], set.time).labels
    and set.measures == traits_at(subjects[set.case], set.time).measures
    and (every control in set.controls { is_candidate(subjects, design, case, control) })
    and is_ascending(set.controls)
    and not set.controls.has(set.case)
    and set.candidates == count_candidates(subjects, design, case)
    and set.controls.size == min(set.candidates, design.controls_per_case)
    and set.is_short == (set.candidates < design.controls_per_case)
    and if set.is_short { has_every_candidate(set.controls, subjects, design, case) }
}

pub spec fn count_candidates(subjects: [Subject], design: Design, case: Case) -> Int {
  range_list(0, subjects.size).count(subject => is_candidate(subjects, design, case, subject))
}

pub spec fn has_every_candidate(
  controls: [Size],
  subjects: [Subject],
  design: Design,
  case: Case,
) -> Bool {
  every subject in 0..subjects.size {
    if is_candidate(subjects, design, case, subject) {
      any control in controls { control == subject }
    }
  }
}

pub spec fn has_the_events_due(
  sets: [MatchedSet],
  dropped: [DroppedEvent],
  subjects: [Subject],
  design: Design,
) -> Bool {
  every position, subject in subjects {
    every time: Int {
      count_sets(sets, position, time) + count_dropped(dropped, position, time)
        == sets_due_at(subject, time, design.repeat_events)
    }
  }
}

pub spec fn are_in_order(sets: [MatchedSet]) -> Bool {
  are_by_time_then_subject(sets, set => Case { time: set.time, subject: set.case })
}

pub spec fn are_dropped_in_order(dropped: [DroppedEvent]) -> Bool {
  are_by_time_then_subject(dropped, event => Case { time: event.time, subject: event.subject })
}

pub spec fn are_first_events(sets: [MatchedSet], subjects: [Subject]) -> Bool {
  every i, set in sets {
    set.case < subjects.size
      and is_event_free(subjects[set.case], set.time - 1)
      and every j in 0..i { sets[j].case != set.case }
  }
}

pub spec fn is_unmatched(event: DroppedEvent, subjects: [Subject], design: Design) -> Bool {
  case = Case { time: event.time, subject: event.subject }
  event.subject < subjects.size and count_candidates(subjects, design, case) == 0
}

pub spec fn count_dropped(dropped: [DroppedEvent], subject: Int, time: Int) -> Int {
  dropped.count(event => event.subject == subject and event.time == time)
}

pub spec fn count_sets(sets: [MatchedSet], case: Int, time: Int) -> Int {
  sets.count(set => set.case == case and set.time == time)
}

pub spec fn is_in_a_set(sets: [MatchedSet], subject: Int) -> Bool {
  any set in sets {
    set.case == subject or any control in set.controls { control == subject }
  }
}

pub spec fn lists_everyone_once(chosen: [Chosen], sets: [MatchedSet], subject_count: Int) -> Bool {
  (every i in 0..chosen.size {
    every j in 0..i { chosen[j].subject < chosen[i].subject }
  })
    and (every each in chosen {
      each.subject < subject_count and is_in_a_set(sets, each.subject)
    })
    and every subject in 0..subject_count {
      if is_in_a_set(sets, subject) {
        any each in chosen { each.subject == subject }
      }
    }
}

pub spec fn is_a_case(sets: [MatchedSet], subject: Int) -> Bool {
  any set in sets { set.case == subject }
}

pub spec fn is_left_out(
  subject: Int,
  sets: [MatchedSet],
  subjects: [Subject],
  design: Design,
) -> Bool {
  every set in sets {
    set.case != subject and not was_a_candidate(subject, set, subjects, design)
  }
}

pub spec fn are_the_chances(
  chances: [F64],
  sets: [MatchedSet],
  subjects: [Subject],
  design: Design,
) -> Bool {
  chances.size == subjects.size and every subject, chance in chances {
    if is_a_case(sets, subject) {
      chance == 1.0
    } else {
      follows_the_formula(chance, subject, sets, subjects, design)
    }
  }
}

// The chance is 0 just if the subject was never a candidate. Rounding can move it by `draw_error`
// for each time that it was one.
pub spec fn follows_the_formula(
  chance: F64,
  subject: Int,
  sets: [MatchedSet],
  subjects: [Subject],
  design: Design,
) -> Bool {
  opaque
  draws = sets.count(set => was_a_candidate(subject, set, subjects, design))
  is_chance(chance)
    and (chance > 0.0) == (draws > 0)
    and (1.0 - chance - chance_of_being_missed(subject, sets, subjects, design)).abs()
      <= F64(draws) * draw_error
}

pub spec fn was_a_candidate(
  subject: Int,
  set: MatchedSet,
  subjects: [Subject],
  design: Design,
) -> Bool {
  is_candidate(subjects, design, Case { time: set.time, subject: set.case }, subject)
}

// The product of 1 - controls / candidates, over the sets for which the subject was a candidate.
pub spec fn chance_of_being_missed(
  subject: Int,
  sets: [MatchedSet],
  subjects: [Subject],
  design: Design,
) -> F64 {
  claim 0.0 <= result <= 1.0

  set = sets.last() else return 1.0
  missed = chance_of_being_missed(subject, sets[..sets.size - 1], subjects, design)
  if not was_a_candidate(subject, set, subjects, design) { return missed }
  if set.controls.size >= set.candidates { return 0.0 }
  missed * (1.0 - F64(set.controls.size) / F64(set.candidates))
}

// The weight is finite, since no chance but 0 is below 1e-17.
pub spec fn has_its_weight(chosen: Chosen, chances: [F64]) -> Bool {
  chances.get(chosen.subject) is some(chance)
    and chance > 0.0
    and chosen.weight == 1.0 / chance
    and 1.0 <= chosen.weight < 1e18
}

pub spec fn is_ascending(numbers: [Size]) -> Bool {
  every i in 0..numbers.size {
    every j in 0..i { numbers[j] < numbers[i] }
  }
}
