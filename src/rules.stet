// The rules in the words of the spec. The claims are written in these terms, and no code uses them.

part rules_proofs

import ./profile { Traits }
import ./study { Change, Design, Reason, Repeats, Subject, Tolerance }

pub spec fn is_observed(subject: Subject, time: Int) -> Bool {
  any period in subject.periods { period.from <= time <= period.through }
}

pub spec fn is_event_free(subject: Subject, time: Int) -> Bool {
  every event in subject.events { event > time }
}

pub spec fn observed_events_at(subject: Subject, time: Int) -> Int {
  if is_observed(subject, time) { subject.events.count(event => event == time) } else { 0 }
}

pub spec fn is_first_event(subject: Subject, time: Int) -> Bool {
  subject.events.has(time) and every event in subject.events { event >= time }
}

// The number of the subject's events at this time that get a set.
pub spec fn sets_due_at(subject: Subject, time: Int, repeat_events: Repeats) -> Int {
  match repeat_events {
    :skip => Int(is_first_event(subject, time) and is_observed(subject, time))
    :include => observed_events_at(subject, time)
  }
}

pub spec fn count_observed_events(subjects: [Subject]) -> Int {
  subjects.sum(subject => subject.events.count(event => is_observed(subject, event)))
}

pub spec fn count_unobserved_events(subjects: [Subject]) -> Int {
  subjects.sum(subject => subject.events.count(event => not is_observed(subject, event)))
}

pub spec fn is_at_risk(subject: Subject, time: Int) -> Bool {
  is_observed(subject, time) and is_event_free(subject, time)
}

// Whether this is the latest of the changes at or before `time`.
pub spec fn is_in_force(change: Change, changes: [Change], time: Int) -> Bool {
  change.time <= time and every other in changes { not (change.time < other.time <= time) }
}

pub spec fn traits_at(subject: Subject, time: Int) -> Traits {
  opaque
  if subject.changes.first_where(each => is_in_force(each, subject.changes, time)) is some(change) {
    Traits { labels: change.labels, measures: change.measures }
  } else {
    Traits { labels: subject.labels, measures: subject.measures }
  }
}

pub spec fn is_match(subject: Traits, case: Traits, tolerances: [Tolerance]) -> Bool {
  subject.labels == case.labels
    and subject.measures.size == tolerances.size
    and case.measures.size == tolerances.size
    and every i, tolerance in tolerances {
      -tolerance <= subject.measures[i] - case.measures[i] <= tolerance
    }
}

pub spec fn has_forward_periods(subject: Subject) -> Bool {
  every period in subject.periods { period.from <= period.through }
}

pub spec fn changes_agree(changes: [Change]) -> Bool {
  every a in changes {
    every b in changes {
      if a.time == b.time { a.labels == b.labels and a.measures == b.measures }
    }
  }
}

pub spec fn changes_conflict_at(changes: [Change], time: Int) -> Bool {
  any a in changes {
    any b in changes {
      a.time == time and b.time == time and (a.labels != b.labels or a.measures != b.measures)
    }
  }
}

pub spec fn is_usable(subject: Subject, first: Subject, design: Design) -> Bool {
  subject.labels.size == first.labels.size
    and subject.measures.size == design.tolerances.size
    and has_forward_periods(subject)
    and (every event in subject.events {
      is_observed(subject, event) or design.unobserved_events is :censor
    })
    and (every change in subject.changes {
      change.labels.size == first.labels.size and change.measures.size == design.tolerances.size
    })
    and changes_agree(subject.changes)
}

// Whether the subject at `position` is the first that can't be used, and really has this problem.
pub spec fn is_first_problem(
  position: Int,
  reason: Reason,
  subjects: [Subject],
  design: Design,
) -> Bool {
  subjects.get(position) is some(subject)
    and (every earlier in subjects[..position] { is_usable(earlier, subjects[0], design) })
    and match reason {
      :wrong_label_count => subject.labels.size != subjects[0].labels.size
      :wrong_measure_count => subject.measures.size != design.tolerances.size
      :reversed_period(period) => subject.periods.has(period) and period.from > period.through
      :unobserved_event(time) => subject.events.has(time)
        and not is_observed(subject, time)
        and design.unobserved_events is :refuse
      :wrong_label_count_in_change(time) => any change in subject.changes {
        change.time == time and change.labels.size != subjects[0].labels.size
      }
      :wrong_measure_count_in_change(time) => any change in subject.changes {
        change.time == time and change.measures.size != design.tolerances.size
      }
      :conflicting_changes(time) => changes_conflict_at(subject.changes, time)
    }
}
