// Decides what becomes of each listed event: it's a case, a skipped repeat or censored.

import ./rules { count_observed_events, count_unobserved_events, is_observed, sets_due_at }
import ./study { Repeats, Subject }

type Kind = case | skipped_repeat | censored

// If the design refuses unobserved events, then none gets this far.
table kind_of(was_observed: Bool, is_first: Bool, repeat_events: Repeats) -> Kind {
  false | _     | _        => :censored
  true  | true  | _        => :case
  true  | false | :include => :case
  true  | false | :skip    => :skipped_repeat
}

// An event that's due a set.
pub data Case { time: Int, subject: Size }

pub data Events { cases: List<Case>, skipped_repeats: Size, censored: Size }

pub fn classify(subjects: [Subject], repeat_events: Repeats) -> Events {
  claim are_the_cases(result.cases, subjects, repeat_events)
  claim result.cases.size + result.skipped_repeats == count_observed_events(subjects)
  claim if repeat_events is :include { result.skipped_repeats == 0 }
  claim result.censored == count_unobserved_events(subjects)

  // The kinds are counted at the end, since a running count couldn't be proved not to overflow.
  var cases = List<Case>(), kinds = List<Kind>()
  for position, subject in subjects {
    invariant every case in cases {
      case.subject < position and subjects[case.subject].events.has(case.time)
    }

    invariant are_by_subject(cases)
    invariant cases.size + kinds.count(kind => kind is :skipped_repeat)
      == count_observed_events(subjects[..position])
    invariant if repeat_events is :include { kinds.count(kind => kind is :skipped_repeat) == 0 }
    invariant kinds.count(kind => kind is :censored)
      == count_unobserved_events(subjects[..position])

    // The subjects so far have all of their cases, and the rest have none.
    invariant every each in 0..subjects.size {
      every time: Int {
        count_cases(cases, each, time)
          == if each < position { sets_due_at(subjects[each], time, repeat_events) } else { 0 }
      }
    }

    spec before = cases
    was_observed = subject.observed_flags()

    // This is a position and not a time, since a second listing of the earliest time is a repeat.
    first = subject.events.find_min_by(time => time)
    for at, time in subject.events {
      invariant if repeat_events is :include { kinds.count(kind => kind is :skipped_repeat) == 0 }
      invariant every each in 0..subjects.size {
        every when: Int {
          count_cases(cases, each, when)
            == count_cases(before, each, when)
              + if each == position and is_observed(subject, when) {
                match repeat_events {
                  :skip => Int(first is some(i) and i < at and subject.events[i] == when)
                  :include => subject.events[..at].count(event => event == when)
                }
              } else {
                0
              }
        }
      }

      kind = kind_of(was_observed[at], first == at, repeat_events)
      kinds.push(kind)
      if kind is :case { cases.push(Case { time, subject: position }) }
    }
  }

  cases.sort_by_int(case => case.time)
  Events {
    cases,
    skipped_repeats: kinds.count(kind => kind is :skipped_repeat),
    censored: kinds.count(kind => kind is :censored),
  }
}

// The claims above are written in these terms.

// Whether these are just the events that are due a set, in order.
pub spec fn are_the_cases(cases: [Case], subjects: [Subject], repeat_events: Repeats) -> Bool {
  are_by_time_then_subject(cases, case => case)
    and (every case in cases {
      case.subject < subjects.size and subjects[case.subject].events.has(case.time)
    })
    and every position, subject in subjects {
      every time: Int {
        count_cases(cases, position, time) == sets_due_at(subject, time, repeat_events)
      }
    }
}

// The order of cases, sets and dropped events alike.
pub spec fn are_by_time_then_subject<T: Exact>(items: [T], case_of: fn(T) -> Case) -> Bool {
  every i in 0..items.size {
    every j in 0..i {
      (earlier, later) = (case_of(items[j]), case_of(items[i]))
      earlier.time < later.time or (earlier.time == later.time and earlier.subject <= later.subject)
    }
  }
}

pub spec fn count_cases(cases: [Case], subject: Int, time: Int) -> Int {
  cases.count(case => case.subject == subject and case.time == time)
}

spec fn are_by_subject(cases: [Case]) -> Bool {
  every i in 0..cases.size {
    every j in 0..i { cases[j].subject <= cases[i].subject }
  }
}
