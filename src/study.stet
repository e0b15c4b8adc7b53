// What the caller supplies, and the checks that it has to pass.

import ./rules { changes_agree, changes_conflict_at, is_first_problem, is_observed, is_usable }

// A stretch of time under observation, which includes both of its ends. Times can be in any unit.
pub data Period { from: Int, through: Int }

// A machine, a subscriber or anything else that was observed. Results and problems refer to a
// subject by its position in the caller's list.
pub data Subject {
  // These can be in any order, and may overlap.
  periods: List<Period>,
  // The times at which it failed or departed, in any order.
  events: List<Int> = [],
  // Traits that a control has to share with its case, such as a model and a site.
  labels: List<Text> = [],
  // Traits in which a control has to be near its case, such as an age or a load.
  measures: List<Int> = [],
  // These can be in any order. The labels and measures above hold until the earliest.
  changes: List<Change> = [],
}

// All of the traits that a subject has from `time` on, until its next change. It counts for a set
// at that very time, so a change that an event caused has to be dated after the event.
pub data Change { time: Int, labels: List<Text> = [], measures: List<Int> = [] }

pub type ControlCount = Int where it >= 1
pub type Tolerance = Int where it >= 0

// What to do about an event that is outside all of its subject's periods. With `censor`, the event
// gets no set, but its subject is no longer event-free from then on.
pub type Unobserved = refuse | censor

// What to do about a repeat, which is any of a subject's events but its earliest. With `include`,
// each that was observed gets a set. That overstates a risk, since a subject that has failed then
// goes on being a case but is never a control.
pub type Repeats = skip | include

// What to do about an event that's due a set but has no candidates. With `keep`, it gets a set with
// no controls. With `drop`, it gets none, so weighted totals understate the number of failures.
pub type Unmatched = keep | drop

pub data Design {
  controls_per_case: ControlCount,
  // For each measure, the most that a control's may differ from its case's.
  tolerances: List<Tolerance> = [],
  unobserved_events: Unobserved = :refuse,
  repeat_events: Repeats = :skip,
  unmatched_events: Unmatched = :keep,
}

// The first subject whose data can't be used, and why.
pub data InvalidSubject { subject: Size, reason: Reason }

pub type Reason =
  | reversed_period(Period)
  | unobserved_event(Int)
  | wrong_label_count
  | wrong_measure_count
  // These three hold the time of the change.
  | wrong_label_count_in_change(Int)
  | wrong_measure_count_in_change(Int)
  | conflicting_changes(Int)

InvalidSubject is Shown {
  fn text(self) -> Text {
    problem: Text = match @reason {
      :reversed_period(period) =>
        "a period that ends at {period.through}, before it starts at {period.from}"
      :unobserved_event(time) => "an event at {time}, when it wasn't under observation"
      :wrong_label_count => "a different number of labels from the first subject"
      :wrong_measure_count => "a different number of measures from the design's tolerances"
      :wrong_label_count_in_change(time) => "a change at {time} with the wrong number of labels"
      :wrong_measure_count_in_change(time) => "a change at {time} with the wrong number of measures"
      :conflicting_changes(time) => "two changes at {time} that give different traits"
    }

    "subject {@subject} has {problem}"
  }
}

// Returns, for each of the subject's events, whether it was under observation at that time. There
// can be many events and many periods, so it doesn't compare every pair.
pub fn Subject.observed_flags(self) -> List<Bool> {
  claim result.size == @events.size
  claim every at, time in @events { result[at] == is_observed(self, time) }

  if @events.is_empty() { return [] }
  periods = outermost(@periods)
  @events.map(time => has_time(periods, time))
}

fn has_time(periods: [Period], time: Int) -> Bool {
  proved require are_sorted_by_both_ends(periods)
  claim result == is_in_a_period(periods, time)

  next = periods.partition_point(period => period.through < time)
  next < periods.size and periods[next].from <= time
}

// Sorts the periods, and drops each that lies inside an earlier one. So the rest cover the same
// times, and their ends are in order too.
fn outermost(periods: [Period]) -> List<Period> {
  claim are_sorted_by_both_ends(result)
  claim every time: Int {
    is_in_a_period(result, time) == is_in_a_period(periods, time)
  }

  by_start = periods.sorted_by(period => period.from)
  var kept = List<Period>()
  for at, period in by_start {
    invariant every each in kept { at > 0 and each.from <= by_start[at - 1].from }
    invariant every time: Int {
      is_in_a_period(kept, time) == is_in_a_period(by_start[..at], time)
    }

    if kept.last() is some(last) and period.through <= last.through { continue }
    kept.push(period)
  }

  kept
}

spec fn is_in_a_period(periods: [Period], time: Int) -> Bool {
  any period in periods { period.from <= time <= period.through }
}

spec fn are_sorted_by_both_ends(periods: [Period]) -> Bool {
  every i in 0..periods.size {
    every j in 0..i {
      periods[j].from <= periods[i].from and periods[j].through <= periods[i].through
    }
  }
}

pub fn validate(subjects: [Subject], design: Design) fails InvalidSubject {
  claim succeeds == every subject in subjects { is_usable(subject, subjects[0], design) }
  claim if fails InvalidSubject { subject, reason } {
    is_first_problem(subject, reason, subjects, design)
  }

  for position, subject in subjects {
    if refusal(subject, subjects[0].labels.size, design) is some(reason) {
      fail InvalidSubject { subject: position, reason }
    }
  }
}

fn refusal(subject: Subject, label_count: Size, design: Design) -> Reason? {
  // A subject that lacked a label would silently match none of those that have it.
  if subject.labels.size != label_count { return :wrong_label_count }
  if subject.measures.size != design.tolerances.size { return :wrong_measure_count }

  if subject.periods.first_where(period => period.through < period.from) is some(period) {
    return :reversed_period(period)
  }

  if design.unobserved_events is :refuse and subject.observed_flags().find(false) is some(at) {
    return :unobserved_event(subject.events[at])
  }

  for change in subject.changes {
    if change.labels.size != label_count { return :wrong_label_count_in_change(change.time) }
    if change.measures.size != design.tolerances.size {
      return :wrong_measure_count_in_change(change.time)
    }
  }

  :conflicting_changes(try time_of_conflict(subject.changes))
}

// Returns a time at which two of the changes give different traits, without comparing every pair.
fn time_of_conflict(changes: [Change]) -> Int? {
  claim if result is some(time) {
    changes_conflict_at(changes, time)
  } else {
    changes_agree(changes)
  }

  var first_at = Map<Int, Size>()
  for at, change in changes {
    invariant every time, first in first_at { first < at and changes[first].time == time }
    invariant every done in changes[..at] {
      first_at.get(done.time) is some(first) and changes[first] == done
    }

    if changes[first_at.get_or_insert(change.time, at)] != change { return change.time }
  }

  none
}
