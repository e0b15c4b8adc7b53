// Samples from a million subjects under several designs, and from 200,000 that have ten changes
// each, and checks some of the sets and chances by brute force.

import random
import riskset { Change, Design, MatchedSet, Period, Repeats, Subject, Tolerance, Unmatched }

// About one subject in twenty fails, and has this many events, which are listed latest first.
fn population(
  subject_count: Size,
  label_values: Int,
  measure_count: Size,
  event_count: Size,
) -> List<Subject> {
  var rng = random.new(1)
  List.filled_by(subject_count, _ => {
    from = rng.below(3000)
    through = from + rng.below(2000)
    events = List.filled_by(event_count, i => max(through - 10 * i, from))
    Subject {
      periods: [Period { from: from - 400, through: from - 100 }, Period { from, through }],
      events: if rng.below(20) == 0 { events } else { [] },
      labels: ["site {rng.below(label_values)}"],
      measures: List.filled_by(measure_count, _ => rng.below(1000)),
    }
  })
}

// Each subject's changes fall on different days, and are listed latest first.
fn add_changes(edit subjects: [Subject], change_count: Size, label_values: Int) {
  var rng = random.new(2)
  for edit subject in subjects {
    subject.changes = List.filled_by(change_count, i => Change {
      time: 4000 - 400 * i - rng.below(400),
      labels: ["site {rng.below(label_values)}"],
      measures: subject.measures.map(_ => rng.below(1000)),
    })
  }
}

fn traits_then(subject: Subject, time: Int) -> ([Text], [Int]) {
  change = subject.changes.first_where(each => each.time <= time)
    else return (subject.labels, subject.measures)
  (change.labels, change.measures)
}

fn is_candidate(subject: Subject, case: Subject, time: Int, design: Design) -> Bool {
  (labels, measures) = traits_then(subject, time)
  (case_labels, case_measures) = traits_then(case, time)
  for i, tolerance in design.tolerances {
    if (measures[i] - case_measures[i]).abs() > tolerance { return false }
  }

  labels == case_labels
    and subject.periods.any(period => period.from <= time <= period.through)
    and subject.events.all(event => event > time)
}

fn is_right(set: MatchedSet, subjects: [Subject], design: Design) -> Bool {
  case = subjects[set.case]
  (labels, measures) = traits_then(case, set.time)
  set.labels == labels
    and set.measures == measures
    and set.candidates == subjects.count(subject => is_candidate(subject, case, set.time, design))
    and set.controls.size == min(set.candidates, design.controls_per_case)
    and set.controls.all(control => is_candidate(subjects[control], case, set.time, design))
}

fn true_chance(position: Size, sets: [MatchedSet], subjects: [Subject], design: Design) -> F64 {
  var missed = 1.0
  for set in sets {
    if set.case == position { return 1.0 }
    if is_candidate(subjects[position], subjects[set.case], set.time, design) {
      missed *= 1.0 - F64(set.controls.size) / F64(set.candidates)
    }
  }

  1.0 - missed
}

fn try_design(
  label_values: Int,
  tolerances: [Tolerance],
  event_count: Size = 1,
  repeat_events: Repeats = :skip,
  subject_count: Size = 1_000_000,
  change_count: Size = 0,
  unmatched_events: Unmatched = :keep,
) {
  var subjects = population(subject_count, label_values, tolerances.size, event_count)
  add_changes(edit subjects, change_count, label_values)
  design = Design { controls_per_case: 5, tolerances, repeat_events, unmatched_events }
  start = Clock.monotonic()
  sample = riskset.sample(subjects, design, 1)
  elapsed = Clock.monotonic() - start
  name = "{label_values} sites, tolerances {tolerances}, {change_count} changes each"
  Console.print(
    "{name}: {sample.sets.size} sets, {sample.dropped_events.size} dropped, in {elapsed}"
  )

  failed = subjects.count(subject => not subject.events.is_empty())
  skipped = if repeat_events is :skip { failed * (event_count - 1) } else { 0 }
  due = sample.sets.size + sample.dropped_events.size
  if sample.skipped_repeats != skipped or due != failed * event_count - skipped {
    panic("{failed} failed, but {due} were due a set and {sample.skipped_repeats} were repeats")
  }

  for at in 0..sample.sets.size by 5000 {
    if not is_right(sample.sets[at], subjects, design) { panic("set {at} is wrong") }
  }

  for at in 0..sample.dropped_events.size by 200 {
    event = sample.dropped_events[at]
    if unmatched_events is :keep
        or subjects.any(
          subject => is_candidate(subject, subjects[event.subject], event.time, design)
        ) {
      panic("{event} shouldn't have been dropped")
    }
  }

  if unmatched_events is :drop and sample.sets.any(set => set.controls.is_empty()) {
    panic("a set without controls wasn't dropped")
  }

  for position in 0..subject_count by subject_count / 50 {
    (chance, expected) =
      (sample.chances[position], true_chance(position, sample.sets, subjects, design))
    if not chance.is_near(expected, 1e-10) {
      panic("subject {position} has {chance}, not {expected}")
    }
  }

  // The weights of those chosen should add up to about the number that could have been.
  represented = sample.chosen.sum(chosen => chosen.weight)
  eligible = F64(subject_count - sample.subjects_without_chance)
  if (represented / eligible - 1.0).abs() > 0.02 { panic("{represented} stand for {eligible}") }
}

fn main() {
  try_design(1, [])
  for unmatched_events in Unmatched.all {
    try_design(100_000, [], unmatched_events: unmatched_events)
  }

  try_design(20, [50])
  try_design(1, [100, 100])
  try_design(20, [100, 100, 100])
  for repeat_events in Repeats.all { try_design(20, [50], event_count: 3, repeat_events) }
  try_design(20, [50], subject_count: 200_000, change_count: 10)
}
