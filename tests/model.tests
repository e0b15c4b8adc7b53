// Compares the package with a slow model that was written from the spec, and shares no code with
// it.

import random { Rng }
import riskset { Change, Design, Period, Repeats, Subject, Tolerance, Unmatched }
import ./helpers { full_sets, observed }

fn was_present(subject: Subject, time: Int) -> Bool {
  subject.periods.any(period => period.from <= time and time <= period.through)
}

// Returns a change that would only restate what the subject has at this time.
fn traits_then(subject: Subject, time: Int) -> Change {
  latest = subject.changes.filter(change => change.time <= time).max_by(change => change.time)
    else return Change { time, labels: subject.labels, measures: subject.measures }
  Change { ..latest, time }
}

fn candidates(subjects: [Subject], design: Design, case: Size, time: Int) -> List<Size> {
  wanted = traits_then(subjects[case], time)
  var found = List<Size>()
  for position, subject in subjects {
    traits = traits_then(subject, time)
    is_near = every i, tolerance in design.tolerances {
      (traits.measures[i] - wanted.measures[i]).abs() <= tolerance
    }

    is_match = is_near and traits.labels == wanted.labels
    is_at_risk = was_present(subject, time) and subject.events.all(event => event > time)
    if position != case and is_match and is_at_risk { found.push(position) }
  }

  found
}

// Returns the time and the subject of each observed event.
fn observed_events(subjects: [Subject]) -> List<(Int, Size)> {
  var events = List<(Int, Size)>()
  for position, subject in subjects {
    for time in subject.events.filter(time => was_present(subject, time)) {
      events.push((time, position))
    }
  }

  events.sorted()
}

fn with_first_events_only(subjects: [Subject]) -> List<Subject> {
  subjects.map(subject => Subject { ..subject, events: subject.events.sorted().first_items(1) })
}

fn events_due_a_set(subjects: [Subject], design: Design) -> List<(Int, Size)> {
  match design.repeat_events {
    :skip => observed_events(with_first_events_only(subjects))
    :include => observed_events(subjects)
  }
}

fn is_dropped(subjects: [Subject], design: Design, event: (Int, Size)) -> Bool {
  design.unmatched_events is :drop and candidates(subjects, design, event.1, event.0).is_empty()
}

// Times and traits have few values, so that ties, gaps and overlaps are all common.
fn random_study(edit rng: Rng, size: Size, repeat_events: Repeats) -> (List<Subject>, Design) {
  label_count = rng.below(3)
  design = Design {
    controls_per_case: 1 + rng.below(4),
    tolerances: List.filled_by(rng.below(4), _ => Tolerance(rng.below(7))),
    unobserved_events: :censor,
    repeat_events,
  }

  subjects = List.filled_by(size, _ => Subject {
    periods: List.filled_by(rng.below(4), _ => {
      from = rng.between(-5, 15)
      Period { from, through: from + rng.below(15) }
    }),
    events: List.filled_by(rng.below(2) * rng.below(3), _ => rng.between(-6, 30)),
    labels: List.filled_by(label_count, _ => "{rng.below(2)}"),
    measures: design.tolerances.map(_ => rng.between(-5, 5)),
  })

  (subjects, design)
}

// The changes are in no order, fall inside and outside the periods, and often return to earlier
// traits. Some are listed twice.
fn changing_study(edit rng: Rng, size: Size, repeat_events: Repeats) -> (List<Subject>, Design) {
  var (subjects, design) = random_study(edit rng, size, repeat_events)
  for edit subject in subjects {
    for _ in 0..rng.below(6) {
      time = rng.between(-8, 32)
      change = subject.changes.first_where(listed => listed.time == time) else Change {
        time,
        labels: subject.labels.map(_ => "{rng.below(2)}"),
        measures: subject.measures.map(_ => rng.between(-5, 5)),
      }

      subject.changes.push(change)
    }
  }

  (subjects, design)
}

fn expect_agreement(subjects: [Subject], design: Design, seed: Int) {
  sample = riskset.sample(subjects, design, seed)
  due = events_due_a_set(subjects, design)
  expect sample.sets.map(set => (set.time, set.case))
    == due.filter(event => not is_dropped(subjects, design, event))
  expect sample.dropped_events.map(event => (event.time, event.subject))
    == due.filter(event => is_dropped(subjects, design, event))
  expect sample.sets.size + sample.skipped_repeats + sample.dropped_events.size
    == observed_events(subjects).size
  expect observed_events(subjects).size + sample.censored_events
    == subjects.sum(subject => subject.events.size)

  var missed = List.filled(subjects.size, 1.0), in_a_set = Set<Size>()
  var had_a_chance = Set<Size>()
  for set in sample.sets {
    pool = candidates(subjects, design, set.case, set.time)
    traits = traits_then(subjects[set.case], set.time)
    expect set.labels == traits.labels and set.measures == traits.measures
    expect set.candidates == pool.size
    expect set.is_short == (pool.size < design.controls_per_case)
    expect set.controls.size == min(pool.size, design.controls_per_case)
    expect set.controls == pool.filter(candidate => set.controls.has(candidate))

    missed[set.case] = 0.0
    for candidate in pool {
      missed[candidate] *= 1.0 - F64(set.controls.size) / F64(pool.size)
    }

    in_a_set.add(set.case)
    in_a_set.extend(set.controls)
    had_a_chance.add(set.case)
    had_a_chance.extend(pool)
  }

  expect sample.subjects_without_chance == subjects.size - had_a_chance.size

  expect sample.chances.size == subjects.size
  for position, chance in sample.chances {
    expect chance.is_near(1.0 - missed[position], 1e-12) and 0.0 <= chance <= 1.0
    expect (chance == 0.0) == (missed[position] == 1.0)
    if missed[position] == 0.0 { expect chance == 1.0 }
  }

  expect sample.chosen.map(chosen => chosen.subject) == in_a_set.keys().sorted()
  for chosen in sample.chosen { expect chosen.weight == 1.0 / sample.chances[chosen.subject] }
}

test "small studies agree with the model" (seed: u32, size: u8) {
  var rng = random.new(seed)
  (subjects, design) = random_study(edit rng, Size(size) / 4, each(Repeats.all))
  expect_agreement(subjects, design, seed)
}

test "studies that need deep trees agree with the model" {
  var rng = random.new(each(0..6))
  (subjects, design) = random_study(edit rng, 700, each(Repeats.all))
  expect_agreement(subjects, design, 1)
}

test "small studies with changes agree with the model" (seed: u32, size: u8) {
  var rng = random.new(seed)
  (subjects, design) = changing_study(edit rng, Size(size) / 4, each(Repeats.all))
  expect_agreement(subjects, design, seed)
}

test "studies with changes that need deep trees agree with the model" {
  var rng = random.new(each(0..6))
  (subjects, design) = changing_study(edit rng, 500, each(Repeats.all))
  expect_agreement(subjects, design, 1)
}

// With 150 measures, the tree is deep enough that it goes back to halving.
test "studies whose measures are mostly 0 agree with the model" {
  var rng = random.new(each(0..3))
  measure_count = each(2, 6, 150)
  var (subjects, design) = changing_study(edit rng, 300, each(Repeats.all))
  design.tolerances = List.filled_by(measure_count, _ => Tolerance(rng.below(3)))
  for edit subject in subjects {
    subject.measures = mostly_zeros(edit rng, measure_count)
    subject.changes = Set.of(subject.changes.map(change => change.time)).map(time => Change {
      ..traits_then(subject, time),
      measures: mostly_zeros(edit rng, measure_count),
    })
  }

  expect_agreement(subjects, design, 1)
}

fn mostly_zeros(edit rng: Rng, size: Size) -> List<Int> {
  List.filled_by(size, _ => if rng.below(size) == 0 { rng.between(-2, 4) } else { 0 })
}

test "studies that drop unmatched events agree with the model" (seed: u32, size: u8) {
  var rng = random.new(seed)
  (subjects, design) = changing_study(edit rng, Size(size) / 2, each(Repeats.all))
  expect_agreement(subjects, Design { ..design, unmatched_events: :drop }, seed)
}

test "dropping unmatched events leaves just the sets with controls that the seed gives" (
  seed: u32,
  size: u8,
) {
  var rng = random.new(seed)
  (subjects, design) = changing_study(edit rng, Size(size), each(Repeats.all))
  kept = riskset.sample(subjects, design, seed)
  dropped = riskset.sample(subjects, Design { ..design, unmatched_events: :drop }, seed)
  expect dropped.sets == kept.sets.filter(set => not set.controls.is_empty())
  expect dropped.skipped_repeats == kept.skipped_repeats
  for position, chance in dropped.chances {
    if not dropped.dropped_events.any(event => event.subject == position) {
      expect chance == kept.chances[position]
    }
  }
}

// Nearly everyone is at risk and matches, so the pools are huge and the chances are tiny.
test "studies with tens of thousands of candidates for a case agree with the model" {
  set_time_limit(120s)
  var rng = random.new(1)
  subjects = List.filled_by(80_000, position => Subject {
    periods: [Period { from: rng.below(11), through: 10 + rng.below(200) }],
    events: if position % 8000 == 0 { [10 + position / 8000] } else { [] },
    measures: [rng.below(100)],
  })

  design = Design { controls_per_case: each(1, 1500), tolerances: [90], unobserved_events: :censor }
  expect candidates(subjects, design, 0, 10).size > 70_000
  expect_agreement(subjects, design, 1)
}

test "a subject that's a candidate thousands of times agrees with the model" {
  always = observed(0, 9999)
  subjects =
    List.filled(300, always) + [Subject { ..always, events: List.filled_by(2000, i => i / 2) }]
  expect_agreement(subjects, Design { controls_per_case: 1, repeat_events: :include }, 1)
}

test "skipping repeats is the same as listing only first events" (seed: u32, size: u8) {
  var rng = random.new(seed)
  var (subjects, design) = random_study(edit rng, Size(size), :skip)
  design.unmatched_events = each(Unmatched.all)
  whole_log = riskset.sample(subjects, design, seed)

  // Where there are no repeats, the design's choice makes no difference.
  either = Design { ..design, repeat_events: each(Repeats.all) }
  firsts = riskset.sample(with_first_events_only(subjects), either, seed)
  expect whole_log.sets == firsts.sets
  expect whole_log.chosen == firsts.chosen
  expect whole_log.chances == firsts.chances
  expect whole_log.subjects_without_chance == firsts.subjects_without_chance
  expect whole_log.dropped_events == firsts.dropped_events
}

test "reordering the subjects doesn't change anyone's chance" (seed: u32, size: u8) {
  var rng = random.new(seed)
  (subjects, design) = random_study(edit rng, Size(size), each(Repeats.all))
  var order = List.filled_by(subjects.size, position => position)
  rng.shuffle(edit order)

  chances = riskset.sample(subjects, design, 1).chances
  for at, chance in riskset.sample(order.map(position => subjects[position]), design, 2).chances {
    expect chance.is_near(chances[order[at]], 1e-12)
  }
}

test "no later change has any say in a set's candidates" (seed: u32, size: u8) {
  var rng = random.new(seed)
  (subjects, design) = changing_study(edit rng, Size(size) / 2, each(Repeats.all))
  today = rng.between(-5, 25)
  known = subjects.map(subject => Subject {
    ..subject,
    changes: subject.changes.filter(change => change.time <= today),
  })

  expect full_sets(subjects, design).filter(set => set.time <= today)
    == full_sets(known, design).filter(set => set.time <= today)
}

test "changes that only restate alter no set's candidates, and nobody's chance" (
  seed: u32,
  size: u8,
) {
  var rng = random.new(seed)
  (subjects, design) = changing_study(edit rng, Size(size) / 2, each(Repeats.all))
  restated = subjects.map(subject => Subject {
    ..subject,
    changes: subject.changes + List.filled_by(3, _ => traits_then(subject, rng.between(-8, 32))),
  })

  expect full_sets(restated, design) == full_sets(subjects, design)
  chances = riskset.sample(subjects, design, 1).chances
  for position, chance in riskset.sample(restated, design, 2).chances {
    expect chance.is_near(chances[position], 1e-12)
  }
}

test "the order in which changes are listed makes no difference to the sample" (
  seed: u32,
  size: u8,
) {
  var rng = random.new(seed)
  (subjects, design) = changing_study(edit rng, Size(size) / 2, each(Repeats.all))
  var shuffled = copy subjects
  for edit subject in shuffled { rng.shuffle(edit subject.changes) }

  expect riskset.sample(shuffled, design, seed) == riskset.sample(subjects, design, seed)
}

// This uses no formula for the chances, so it would catch one that the model gets wrong too.
fn expect_true_chances(subjects: [Subject], design: Design) {
  rounds = 1000
  var times_chosen = List.filled(subjects.size, 0)
  for seed in 0..rounds {
    for chosen in riskset.sample(subjects, design, seed).chosen {
      times_chosen[chosen.subject] += 1
    }
  }

  chances = riskset.sample(subjects, design, 0).chances
  expect chances.count(chance => 0.0 < chance < 1.0) >= 5
  for position, chance in chances {
    deviation = (F64(rounds) * chance * (1.0 - chance)).sqrt()
    expect (F64(times_chosen[position]) - F64(rounds) * chance).abs() <= 4.0 * deviation
  }
}

test "over many seeds, each subject is chosen as often as its chance says" {
  var rng = random.new(each(0..3))
  (subjects, design) = random_study(edit rng, 60, each(Repeats.all))
  expect_true_chances(subjects, Design { ..design, controls_per_case: 1 })
}

test "over many seeds, each subject that changes is chosen as often as its chance says" {
  var rng = random.new(each(0..3))
  (subjects, design) = changing_study(edit rng, 60, each(Repeats.all))
  expect_true_chances(subjects, Design { ..design, controls_per_case: 1 })
}

// Subjects fail in pairs, so the last two on each site were candidates, but have none themselves.
test "a subject whose event is dropped is chosen as often as its chance says" {
  subjects = List.filled_by(24, position => Subject {
    periods: [Period { from: 0, through: 9 }],
    events: [position / 8],
    labels: ["site {position % 4}"],
  })

  design = Design { controls_per_case: 1, unmatched_events: :drop }
  expect riskset.sample(subjects, design, 1).dropped_events.size == 8
  expect_true_chances(subjects, design)
}

// The pools overlap, and range from a few subjects to dozens, so short and full sets are mixed.
test "with several controls per case, each subject is chosen as often as its chance says" {
  var rng = random.new(1)
  subjects = List.filled_by(90, position => {
    is_case = position < 8
    through = 10 + if is_case { 3 * position } else { rng.below(30) }
    Subject {
      periods: [Period { from: rng.below(10), through }],
      events: if is_case { [through] } else { [] },
      labels: [if position % 30 == 0 { "rare" } else { "common" }],
      measures: [rng.below(20), rng.below(20)],
    }
  })

  design = Design { controls_per_case: each(2, 3, 5, 9), tolerances: [12, 12] }
  expect_true_chances(subjects, design)
}
