// Compares the package with a slow model that was written from the spec, and shares no code with
// it.

import random { Rng }
import riskset { Change, Design, Period, Repeats, Subject, Tolerance }
import ./helpers { observed }
import ./studies { changing_study, random_study }

fn was_present(subject: Subject, time: Int) -> Bool {
  subject.periods.any(period => period.from <= time and time <= period.through)
}

// Returns a change that would only restate what the subject has at this time.
pub fn traits_then(subject: Subject, time: Int) -> Change {
  latest = subject.changes.filter(change => change.time <= time).max_by(change => change.time)
    else return Change { time, labels: subject.labels, measures: subject.measures }
  Change { ..latest, time }
}

fn candidates(subjects: [Subject], design: Design, case: Size, time: Int) -> List<Size> {
  wanted = traits_then(subjects[case], time)
  var found = List<Size>()
  for position, subject in subjects {
    traits = traits_then(subject, time)
    is_near = every i, tolerance in design.tolerances {
      (traits.measures[i] - wanted.measures[i]).abs() <= tolerance
    }

    is_match = is_near and traits.labels == wanted.labels
    is_at_risk = was_present(subject, time) and subject.events.all(event => event > time)
    if position != case and is_match and is_at_risk { found.push(position) }
  }

  found
}

// Returns the time and the subject of each observed event.
fn observed_events(subjects: [Subject]) -> List<(Int, Size)> {
  var events = List<(Int, Size)>()
  for position, subject in subjects {
    for time in subject.events.filter(time => was_present(subject, time)) {
      events.push((time, position))
    }
  }

  events.sorted()
}

pub fn with_first_events_only(subjects: [Subject]) -> List<Subject> {
  subjects.map(subject => Subject { ..subject, events: subject.events.sorted().first_items(1) })
}

fn events_due_a_set(subjects: [Subject], design: Design) -> List<(Int, Size)> {
  match design.repeat_events {
    :skip => observed_events(with_first_events_only(subjects))
    :include => observed_events(subjects)
  }
}

fn is_dropped(subjects: [Subject], design: Design, event: (Int, Size)) -> Bool {
  design.unmatched_events is :drop and candidates(subjects, design, event.1, event.0).is_empty()
}

fn expect_agreement(subjects: [Subject], design: Design, seed: Int) {
  sample = riskset.sample(subjects, design, seed)
  due = events_due_a_set(subjects, design)
  expect sample.sets.map(set => (set.time, set.case))
    == due.filter(event => not is_dropped(subjects, design, event))
  expect sample.dropped_events.map(event => (event.time, event.subject))
    == due.filter(event => is_dropped(subjects, design, event))
  expect sample.sets.size + sample.skipped_repeats + sample.dropped_events.size
    == observed_events(subjects).size
  expect observed_events(subjects).size + sample.censored_events
    == subjects.sum(subject => subject.events.size)

  var missed = List.filled(subjects.size, 1.0), in_a_set = Set<Size>()
  var had_a_chance = Set<Size>()
  for set in sample.sets {
    pool = candidates(subjects, design, set.case, set.time)
    traits = traits_then(subjects[set.case], set.time)
    expect set.labels == traits.labels and set.measures == traits.measures
    expect set.candidates == pool.size
    expect set.is_short == (pool.size < design.controls_per_case)
    expect set.controls.size == min(pool.size, design.controls_per_case)
    expect set.controls == pool.filter(candidate => set.controls.has(candidate))

    missed[set.case] = 0.0
    for candidate in pool {
      missed[candidate] *= 1.0 - F64(set.controls.size) / F64(pool.size)
    }

    in_a_set.add(set.case)
    in_a_set.extend(set.controls)
    had_a_chance.add(set.case)
    had_a_chance.extend(pool)
  }

  expect sample.subjects_without_chance == subjects.size - had_a_chance.size

  expect sample.chances.size == subjects.size
  for position, chance in sample.chances {
    expect chance.is_near(1.0 - missed[position], 1e-12) and 0.0 <= chance <= 1.0
    expect (chance == 0.0) == (missed[position] == 1.0)
    if missed[position] == 0.0 { expect chance == 1.0 }
  }

  expect sample.chosen.map(chosen => chosen.subject) == in_a_set.keys().sorted()
  for chosen in sample.chosen { expect chosen.weight == 1.0 / sample.chances[chosen.subject] }
}

test "small studies agree with the model" (seed: u32, size: u8) {
  var rng = random.new(seed)
  (subjects, design) = random_study(edit rng, Size(size) / 4, each(Repeats.all))
  expect_agreement(subjects, design, seed)
}

test "studies that need deep trees agree with the model" {
  var rng = random.new(each(0..6))
  (subjects, design) = random_study(edit rng, 700, each(Repeats.all))
  expect_agreement(subjects, design, 1)
}

test "small studies with changes agree with the model" (seed: u32, size: u8) {
  var rng = random.new(seed)
  (subjects, design) = changing_study(edit rng, Size(size) / 4, each(Repeats.all))
  expect_agreement(subjects, design, seed)
}

test "studies with changes that need deep trees agree with the model" {
  var rng = random.new(each(0..6))
  (subjects, design) = changing_study(edit rng, 500, each(Repeats.all))
  expect_agreement(subjects, design, 1)
}

// With 150 measures, the tree is deep enough that it goes back to cutting in the middle.
test "studies whose measures are mostly 0 agree with the model" {
  var rng = random.new(each(0..3))
  measure_count = each(2, 6, 150)
  var (subjects, design) = changing_study(edit rng, 300, each(Repeats.all))
  design.tolerances = List.filled_by(measure_count, _ => Tolerance(rng.below(3)))
  for edit subject in subjects {
    subject.measures = mostly_zeros(edit rng, measure_count)
    subject.changes = Set.of(subject.changes.map(change => change.time)).map(time => Change {
      ..traits_then(subject, time),
      measures: mostly_zeros(edit rng, measure_count),
    })
  }

  expect_agreement(subjects, design, 1)
}

fn mostly_zeros(edit rng: Rng, size: Size) -> List<Int> {
  List.filled_by(size, _ => if rng.below(size) == 0 { rng.between(-2, 4) } else { 0 })
}

test "studies that drop unmatched events agree with the model" (seed: u32, size: u8) {
  var rng = random.new(seed)
  (subjects, design) = changing_study(edit rng, Size(size) / 2, each(Repeats.all))
  expect_agreement(subjects, Design { ..design, unmatched_events: :drop }, seed)
}

// Nearly everyone is at risk and matches, so the pools are huge and the chances are tiny.
test "studies with tens of thousands of candidates for a case agree with the model" {
  set_time_limit(120s)
  var rng = random.new(1)
  subjects = List.filled_by(80_000, position => Subject {
    periods: [Period { from: rng.below(11), through: 10 + rng.below(200) }],
    events: if position % 8000 == 0 { [10 + position / 8000] } else { [] },
    measures: [rng.below(100)],
  })

  design = Design { controls_per_case: each(1, 1500), tolerances: [90], unobserved_events: :censor }
  expect candidates(subjects, design, 0, 10).size > 70_000
  expect_agreement(subjects, design, 1)
}

test "a subject that's a candidate thousands of times agrees with the model" {
  always = observed(0, 9999)
  subjects =
    List.filled(300, always) + [Subject { ..always, events: List.filled_by(2000, i => i / 2) }]
  expect_agreement(subjects, Design { controls_per_case: 1, repeat_events: :include }, 1)
}
