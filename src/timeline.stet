// Turns the subjects' histories into the lists that a sweep through time follows.

import ./rules {
  count_observed_events, count_unobserved_events, has_forward_periods, is_at_risk, is_event_free,
  is_observed, sets_due_at,
}
import ./study { Period, Repeats, Subject }

// An observed event that needs controls.
pub data Case { time: Int, subject: Size }

// At `time`, the subject begins (a step of 1) or has ended (-1) a stretch at risk. Since periods
// may overlap, it's at risk whenever its steps so far add up to more than 0.
pub data Boundary { time: Int, subject: Size, step: Step }
type Step = Int where -1 <= it <= 1

// From `time` until its next move, the subject is in this slot of the index.
pub data Move { time: Int, subject: Size, slot: Size }

// Returns the cases in order of time, and then of subject, and the number of observed repeats that
// were skipped.
pub fn cases(subjects: [Subject], repeat_events: Repeats) -> (List<Case>, Size) {
  spec found = result.0
  claim every i in 0..found.size {
    every j in 0..i {
      found[j].time < found[i].time
        or (found[j].time == found[i].time and found[j].subject <= found[i].subject)
    }
  }

  claim every case in found {
    case.subject < subjects.size and subjects[case.subject].events.has(case.time)
  }

  claim every position, subject in subjects {
    every time: Int {
      count_cases(found, position, time) == sets_due_at(subject, time, repeat_events)
    }
  }

  claim found.size + result.1 == count_observed_events(subjects)
  claim if repeat_events is :include { result.1 == 0 }

  // The skipped times are listed since a list's size can't overflow, as a bare count might.
  var all = List<Case>(), skipped = List<Int>()
  for position, subject in subjects {
    invariant every case in all {
      case.subject < position and subjects[case.subject].events.has(case.time)
    }

    invariant are_by_subject(all)

    // The subjects so far have all of their cases, and the rest have none.
    invariant every each in 0..subjects.size {
      every time: Int {
        count_cases(all, each, time)
          == if each < position { sets_due_at(subjects[each], time, repeat_events) } else { 0 }
      }
    }

    spec before = all
    was_observed = subject.observed_flags()

    // This is a position and not a time, since a second listing of the earliest time is a repeat.
    first = subject.events.find_min_by(time => time)
    for at, time in subject.events {
      invariant every each in 0..subjects.size {
        every when: Int {
          count_cases(all, each, when)
            == count_cases(before, each, when)
              + if each == position and is_observed(subject, when) {
                match repeat_events {
                  :skip => Int(first is some(i) and i < at and subject.events[i] == when)
                  :include => subject.events[..at].count(event => event == when)
                }
              } else {
                0
              }
        }
      }

      if not was_observed[at] { continue }
      if first == at or repeat_events is :include {
        all.push(Case { time, subject: position })
      } else {
        skipped.push(time)
      }
    }
  }

  all.sort_by_int(case => case.time)
  (all, skipped.size)
}

// Returns the number of listed events that are outside all of their subject's periods.
pub fn count_censored(subjects: [Subject]) -> Size {
  claim result == count_unobserved_events(subjects)

  // As in `cases`, a list's size can't overflow.
  var censored = List<Int>()
  for position, subject in subjects {
    invariant censored.size == count_unobserved_events(subjects[..position])

    was_observed = subject.observed_flags()
    for at, time in subject.events {
      if not was_observed[at] { censored.push(time) }
    }
  }

  censored.size
}

// Returns the boundaries in order of time.
pub fn boundaries(subjects: [Subject]) -> List<Boundary> {
  proved require every subject in subjects { has_forward_periods(subject) }
  claim is_chronological(result) and every boundary in result { boundary.subject < subjects.size }
  claim every position, subject in subjects {
    every time: Int {
      (steps_through(result, position, time) > 0) == is_at_risk(subject, time)
    }
  }

  var all = List<Boundary>()
  for position, subject in subjects {
    invariant every each in 0..subjects.size {
      every time: Int {
        steps_through(all, each, time)
          == if each < position { periods_at_risk(subjects[each], time) } else { 0 }
      }
    }

    add_boundaries(edit all, subject, position)
  }

  all.sort_by_int(boundary => boundary.time)
  all
}

fn add_boundaries(edit all: List<Boundary>, subject: Subject, position: Size) {
  proved require has_forward_periods(subject)
  claim every each: Int {
    every time: Int {
      steps_through(all, each, time)
        == steps_through(old all, each, time)
          + if each == position { periods_at_risk(subject, time) } else { 0 }
    }
  }

  first_event = subject.events.min()
  for at, period in subject.periods {
    invariant every each: Int {
      every time: Int {
        steps_through(all, each, time)
          == steps_through(old all, each, time)
            + if each == position and is_event_free(subject, time) {
              count_covering(subject.periods[..at], time)
            } else {
              0
            }
      }
    }

    var through = period.through
    if first_event is some(event) {
      if event <= period.from { continue }
      through = min(through, event - 1)
    }

    all.push(Boundary { time: period.from, subject: position, step: 1 })

    // A period that lasts through the latest possible time never ends.
    if through < Int.max_value() {
      all.push(Boundary { time: through + 1, subject: position, step: -1 })
    }
  }
}

// The claims above are written in these terms.

pub spec fn count_cases(all: [Case], subject: Int, time: Int) -> Int {
  all.count(case => case.subject == subject and case.time == time)
}

spec fn are_by_subject(all: [Case]) -> Bool {
  every i in 0..all.size {
    every j in 0..i { all[j].subject <= all[i].subject }
  }
}

pub spec fn is_chronological(all: [Boundary]) -> Bool {
  every i in 0..all.size {
    every j in 0..i { all[j].time <= all[i].time }
  }
}

pub spec fn steps_through(all: [Boundary], subject: Int, time: Int) -> Int {
  all.sum(boundary => if boundary.subject == subject and boundary.time <= time {
    boundary.step
  } else {
    0
  })
}

spec fn count_covering(periods: [Period], time: Int) -> Int {
  periods.count(period => period.from <= time <= period.through)
}

spec fn periods_at_risk(subject: Subject, time: Int) -> Int {
  if is_event_free(subject, time) { count_covering(subject.periods, time) } else { 0 }
}
