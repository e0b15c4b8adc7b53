// Turns the subjects' histories into the times at which each begins and ends being at risk.

import ./rules { has_forward_periods, is_at_risk, is_event_free }
import ./study { Period, Subject }

// At `time`, the subject begins (a step of 1) or has ended (-1) a stretch at risk. Since periods
// may overlap, it's at risk whenever its steps so far add up to more than 0.
pub data Boundary { time: Int, subject: Size, step: Step }
type Step = Int where -1 <= it <= 1

// Returns the boundaries in order of time.
pub fn boundaries(subjects: [Subject]) -> List<Boundary> {
  proved require every subject in subjects { has_forward_periods(subject) }
  claim is_chronological(result) and every boundary in result { boundary.subject < subjects.size }
  claim every position, subject in subjects {
    every time: Int {
      (steps_through(result, position, time) > 0) == is_at_risk(subject, time)
    }
  }

  var all = List<Boundary>()
  for position, subject in subjects {
    invariant every each in 0..subjects.size {
      every time: Int {
        steps_through(all, each, time)
          == if each < position { periods_at_risk(subjects[each], time) } else { 0 }
      }
    }

    add_boundaries(edit all, subject, position)
  }

  all.sort_by_int(boundary => boundary.time)
  all
}

fn add_boundaries(edit all: List<Boundary>, subject: Subject, position: Size) {
  proved require has_forward_periods(subject)
  claim every each: Int {
    every time: Int {
      steps_through(all, each, time)
        == steps_through(old all, each, time)
          + if each == position { periods_at_risk(subject, time) } else { 0 }
    }
  }

  first_event = subject.events.min()
  for at, period in subject.periods {
    invariant every each: Int {
      every time: Int {
        steps_through(all, each, time)
          == steps_through(old all, each, time)
            + if each == position and is_event_free(subject, time) {
              count_covering(subject.periods[..at], time)
            } else {
              0
            }
      }
    }

    var through = period.through
    if first_event is some(event) {
      if event <= period.from { continue }
      through = min(through, event - 1)
    }

    all.push(Boundary { time: period.from, subject: position, step: 1 })

    // A period that lasts through the latest possible time never ends.
    if through < Int.max_value() {
      all.push(Boundary { time: through + 1, subject: position, step: -1 })
    }
  }
}

// The claims above are written in these terms.

pub spec fn is_chronological(all: [Boundary]) -> Bool {
  every i in 0..all.size {
    every j in 0..i { all[j].time <= all[i].time }
  }
}

pub spec fn steps_through(all: [Boundary], subject: Int, time: Int) -> Int {
  all.sum(boundary => if boundary.subject == subject and boundary.time <= time {
    boundary.step
  } else {
    0
  })
}

spec fn count_covering(periods: [Period], time: Int) -> Int {
  periods.count(period => period.from <= time <= period.through)
}

spec fn periods_at_risk(subject: Subject, time: Int) -> Int {
  if is_event_free(subject, time) { count_covering(subject.periods, time) } else { 0 }
}
