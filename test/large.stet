// Samples from a million subjects under several designs, and from 200,000 that have ten changes
// each, and checks some of the sets and chances by brute force.

import random
import riskset {
  Change, Design, MatchedSet, Period, Repeats, Sample, Subject, Tolerance, Unmatched,
}

// A study to make up and to sample from. About one subject in twenty fails.
data Trial {
  subject_count: Size = 1_000_000,
  site_count: Int,
  tolerances: List<Tolerance> = [],
  events_per_failed_subject: Size = 1,
  changes_per_subject: Size = 0,
  repeat_events: Repeats = :skip,
  unmatched_events: Unmatched = :keep,
}

fn Trial.design(self) -> Design {
  Design {
    controls_per_case: 5,
    tolerances: @tolerances,
    repeat_events: @repeat_events,
    unmatched_events: @unmatched_events,
  }
}

// Each subject's events are listed latest first.
fn Trial.subjects(self) -> List<Subject> {
  var rng = random.new(1)
  var subjects = List.filled_by(@subject_count, _ => {
    from = rng.below(3000)
    through = from + rng.below(2000)
    events = List.filled_by(@events_per_failed_subject, i => max(through - 10 * i, from))
    Subject {
      periods: [Period { from: from - 400, through: from - 100 }, Period { from, through }],
      events: if rng.below(20) == 0 { events } else { [] },
      labels: ["site {rng.below(@site_count)}"],
      measures: @tolerances.map(_ => rng.below(1000)),
    }
  })

  @add_changes(edit subjects)
  subjects
}

// Each subject's changes fall on different days, and are listed latest first.
fn Trial.add_changes(self, edit subjects: [Subject]) {
  var rng = random.new(2)
  for edit subject in subjects {
    subject.changes = List.filled_by(@changes_per_subject, i => Change {
      time: 4000 - 400 * i - rng.below(400),
      labels: ["site {rng.below(@site_count)}"],
      measures: subject.measures.map(_ => rng.below(1000)),
    })
  }
}

fn traits_then(subject: Subject, time: Int) -> ([Text], [Int]) {
  change = subject.changes.first_where(each => each.time <= time)
    else return (subject.labels, subject.measures)
  (change.labels, change.measures)
}

fn is_candidate(subject: Subject, case: Subject, time: Int, design: Design) -> Bool {
  (labels, measures) = traits_then(subject, time)
  (case_labels, case_measures) = traits_then(case, time)
  for i, tolerance in design.tolerances {
    if (measures[i] - case_measures[i]).abs() > tolerance { return false }
  }

  labels == case_labels
    and subject.periods.any(period => period.from <= time <= period.through)
    and subject.events.all(event => event > time)
}

fn is_right(set: MatchedSet, subjects: [Subject], design: Design) -> Bool {
  case = subjects[set.case]
  (labels, measures) = traits_then(case, set.time)
  set.labels == labels
    and set.measures == measures
    and set.candidates == subjects.count(subject => is_candidate(subject, case, set.time, design))
    and set.controls.size == min(set.candidates, design.controls_per_case)
    and set.controls.all(control => is_candidate(subjects[control], case, set.time, design))
}

fn true_chance(position: Size, sets: [MatchedSet], subjects: [Subject], design: Design) -> F64 {
  var missed = 1.0
  for set in sets {
    if set.case == position { return 1.0 }
    if is_candidate(subjects[position], subjects[set.case], set.time, design) {
      missed *= 1.0 - F64(set.controls.size) / F64(set.candidates)
    }
  }

  1.0 - missed
}

fn check_event_counts(sample: Sample, subjects: [Subject], trial: Trial) {
  failed = subjects.count(subject => not subject.events.is_empty())
  listed = failed * trial.events_per_failed_subject
  skipped = if trial.repeat_events is :skip { listed - failed } else { 0 }
  due = sample.sets.size + sample.dropped_events.size
  if sample.skipped_repeats != skipped or due != listed - skipped {
    panic("{failed} failed, but {due} were due a set and {sample.skipped_repeats} were repeats")
  }
}

fn check_sets(sample: Sample, subjects: [Subject], design: Design) {
  for at in 0..sample.sets.size by 5000 {
    if not is_right(sample.sets[at], subjects, design) { panic("set {at} is wrong") }
  }
}

fn check_dropped_events(sample: Sample, subjects: [Subject], design: Design) {
  for at in 0..sample.dropped_events.size by 200 {
    event = sample.dropped_events[at]
    case = subjects[event.subject]
    if design.unmatched_events is :keep
        or subjects.any(subject => is_candidate(subject, case, event.time, design)) {
      panic("{event} shouldn't have been dropped")
    }
  }

  if design.unmatched_events is :drop and sample.sets.any(set => set.controls.is_empty()) {
    panic("a set without controls wasn't dropped")
  }
}

fn check_chances(sample: Sample, subjects: [Subject], design: Design) {
  for position in 0..subjects.size by subjects.size / 50 {
    chance = sample.chances[position]
    expected = true_chance(position, sample.sets, subjects, design)
    if not chance.is_near(expected, 1e-10) {
      panic("subject {position} has {chance}, not {expected}")
    }
  }
}

// The weights of those chosen should add up to about the number that could have been.
fn check_weights(sample: Sample, subjects: [Subject]) {
  represented = sample.chosen.sum(chosen => chosen.weight)
  eligible = F64(subjects.size - sample.subjects_without_chance)
  if (represented / eligible - 1.0).abs() > 0.02 { panic("{represented} stand for {eligible}") }
}

fn timed_sample(name: Str, subjects: [Subject], design: Design) -> Sample {
  start = Clock.monotonic()
  sample = riskset.sample(subjects, design, 1)
  elapsed = Clock.monotonic() - start
  Console.print(
    "{name}: {sample.sets.size} sets, {sample.dropped_events.size} dropped, in {elapsed}"
  )

  sample
}

fn Trial.run(self) {
  (subjects, design) = (@subjects(), @design())
  name = "{@site_count} sites, tolerances {@tolerances}, {@changes_per_subject} changes each"
  sample = timed_sample(name, subjects, design)

  check_event_counts(sample, subjects, self)
  check_sets(sample, subjects, design)
  check_dropped_events(sample, subjects, design)
  check_chances(sample, subjects, design)
  check_weights(sample, subjects)
}

fn main() {
  typical = Trial { site_count: 20, tolerances: [50] }
  trials = [
    Trial { site_count: 1 },
    Trial { site_count: 100_000, unmatched_events: :keep },
    Trial { site_count: 100_000, unmatched_events: :drop },
    typical,
    Trial { site_count: 1, tolerances: [100, 100] },
    Trial { site_count: 20, tolerances: [100, 100, 100] },
    Trial { ..typical, events_per_failed_subject: 3, repeat_events: :skip },
    Trial { ..typical, events_per_failed_subject: 3, repeat_events: :include },
    Trial { ..typical, subject_count: 200_000, changes_per_subject: 10 },
  ]

  for trial in trials { trial.run() }
}
