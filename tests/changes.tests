// Checks that a set matches on the traits that subjects had at its time.

import random
import riskset { Change, Design, InvalidSubject, Period, Repeats, Sample, Subject }
import ./helpers { controls_of, estimated_ratio, full_sets, observed, one_control }
import ./model { traits_then }
import ./studies { changing_study }

const two_controls = Design { controls_per_case: 2 }
const basic = observed(labels: ["basic"])
const premium = observed(labels: ["premium"])

fn to(plan: Str, time: Int) -> Change { Change { time, labels: [plan] } }

fn with_one_upgrade() -> List<Subject> {
  [
    Subject { ..basic, events: [10] },
    Subject { ..premium, events: [60] },
    Subject { ..basic, changes: [to("premium", 50)] },
    basic,
    premium,
  ]
}

test "a subject that's a candidate on two plans has one chance, and is listed once" {
  subjects = with_one_upgrade()
  expect controls_of(full_sets(subjects)) == [[2, 3], [2, 4]]

  samples = List.filled_by(40, seed => riskset.sample(subjects, one_control, seed))
  for sample in samples {
    expect sample.sets.map(set => (set.time, Int(set.candidates))) == [(10, 2), (60, 2)]
    expect sample.sets.map(set => set.labels) == [["basic"], ["premium"]]
    expect sample.chances == [1.0, 1.0, 0.75, 0.5, 0.5]
  }

  twice = samples.first_where(sample => sample.sets.all(set => set.controls == [2]))
    else panic("one seed in four draws it twice")
  expect twice.chosen.map(chosen => chosen.subject) == [0, 1, 2]
  expect twice.chosen[2].weight == 4.0 / 3.0
}

test "changes that restate a plan, or come after every set, alter no candidate or chance" {
  var subjects = with_one_upgrade()
  subjects[3].changes = [to("basic", 5), to("basic", 55)]
  subjects[4].changes = [to("basic", 61)]
  expect controls_of(full_sets(subjects)) == [[2, 3], [2, 4]]
  expect riskset.sample(subjects, one_control, 1).chances == [1.0, 1.0, 0.75, 0.5, 0.5]
}

test "a change at the very time of a set counts, for the case and for the others" {
  subjects = [
    Subject { ..basic, events: [20], changes: [to("premium", 20)] },
    Subject { ..basic, changes: [to("premium", 20)] },
    Subject { ..basic, changes: [to("premium", 21)] },
    Subject { ..premium, changes: [to("basic", 20)] },
    Subject { ..premium, changes: [to("basic", 21)] },
  ]

  sample = riskset.sample(subjects, Design { controls_per_case: 3 }, 1)
  expect controls_of(sample.sets) == [[1, 4]] and sample.sets[0].is_short
  expect sample.sets[0].labels == ["premium"] and sample.sets[0].measures.is_empty()
  expect sample.subjects_without_chance == 2
}

fn measuring(measure: Int, changes: [(Int, Int)]) -> Subject {
  Subject {
    ..observed(measures: [measure]),
    changes: changes.map(((time, later)) => Change { time, measures: [later] }),
  }
}

test "a measure is that of the latest change so far, however the changes are listed" {
  subjects = [
    Subject { ..measuring(100, [(70, 300), (30, 200)]), events: [50] },
    measuring(100, [(40, 205)]),
    measuring(200, [(50, 206)]),
    measuring(195, [(10, 400), (45, 195)]),
  ]

  sample = riskset.sample(subjects, Design { ..two_controls, tolerances: [5] }, 1)
  expect controls_of(sample.sets) == [[1, 3]]
  expect sample.sets[0].candidates == 2 and not sample.sets[0].is_short
  expect sample.sets[0].measures == [200] and sample.sets[0].labels.is_empty()
  expect sample.subjects_without_chance == 1
}

test "a change in a gap takes effect, and none puts a subject at risk" {
  periods: List<Period> = [Period { from: 1, through: 20 }, Period { from: 41, through: 100 }]
  subjects = [
    Subject { ..basic, periods, changes: [to("premium", 30)] },
    Subject { ..premium, events: [35] },
    Subject { ..premium, events: [50] },
    Subject { ..basic, events: [5], changes: [to("premium", 8)] },
  ]

  sample = riskset.sample(subjects, two_controls, 1)
  expect sample.sets.map(set => set.time) == [5, 35, 50]
  expect controls_of(sample.sets) == [[0], [2], [0]]
  expect sample.sets.all(set => set.is_short)
  expect sample.chances == [1.0, 1.0, 1.0, 1.0]
}

test "a repeat's set uses its own time" {
  subjects = [Subject { ..basic, events: [10, 60], changes: [to("premium", 30)] }, basic, premium]

  firsts = riskset.sample(subjects, one_control, 1)
  expect controls_of(firsts.sets) == [[1]] and firsts.sets[0].labels == ["basic"]
  expect firsts.skipped_repeats == 1 and firsts.subjects_without_chance == 1

  all = riskset.sample(subjects, Design { ..one_control, repeat_events: :include }, 1)
  expect all.sets.map(set => set.time) == [10, 60]
  expect controls_of(all.sets) == [[1], [2]]
  expect all.sets.map(set => set.labels) == [["basic"], ["premium"]]
  expect all.subjects_without_chance == 0
}

fn sample_beside_a_case(take changes: List<Change>) -> Sample {
  subjects = [Subject { ..premium, events: [50] }, Subject { ..basic, changes }]
  riskset.sample(subjects, one_control, 1)
}

test "changes that conflict or have the wrong labels are refused, and identical ones count once" {
  expect sample_beside_a_case([
    to("premium", 40),
    to("basic", 70),
    to("gold", 40),
  ]) fails InvalidSubject { subject: 1, reason: :conflicting_changes(40) }
  expect sample_beside_a_case([
    Change { time: 500, labels: ["basic", "north"] },
  ]) fails InvalidSubject { subject: 1, reason: :wrong_label_count_in_change(500) }

  sets = sample_beside_a_case([to("premium", 40), to("basic", 70), to("premium", 40)]).sets
  expect controls_of(sets) == [[1]] and sets[0].candidates == 1
}

test "changes can be at the first and last possible times" {
  (first, last) = (Int.min_value(), Int.max_value())
  forever = Subject { ..basic, periods: [Period { from: first, through: last }] }
  subjects = [
    Subject { ..forever, events: [first], changes: [to("premium", first)] },
    Subject { ..forever, events: [last], changes: [to("gold", last)] },
    Subject { ..forever, changes: [to("premium", first)] },
    Subject { ..forever, changes: [to("gold", last)] },
    forever,
  ]

  expect controls_of(full_sets(subjects)) == [[2], [3]]
}

test "no later change has any say in a set's candidates" (seed: u32, size: u8) {
  var rng = random.new(seed)
  (subjects, design) = changing_study(edit rng, Size(size) / 2, each(Repeats.all))
  today = rng.between(-5, 25)
  known = subjects.map(subject => Subject {
    ..subject,
    changes: subject.changes.filter(change => change.time <= today),
  })

  expect full_sets(subjects, design).filter(set => set.time <= today)
    == full_sets(known, design).filter(set => set.time <= today)
}

test "changes that only restate alter no set's candidates, and nobody's chance" (
  seed: u32,
  size: u8,
) {
  var rng = random.new(seed)
  (subjects, design) = changing_study(edit rng, Size(size) / 2, each(Repeats.all))
  restated = subjects.map(subject => Subject {
    ..subject,
    changes: subject.changes + List.filled_by(3, _ => traits_then(subject, rng.between(-8, 32))),
  })

  expect full_sets(restated, design) == full_sets(subjects, design)
  chances = riskset.sample(subjects, design, 1).chances
  for position, chance in riskset.sample(restated, design, 2).chances {
    expect chance.is_near(chances[position], 1e-12)
  }
}

test "the order in which changes are listed makes no difference to the sample" (
  seed: u32,
  size: u8,
) {
  var rng = random.new(seed)
  (subjects, design) = changing_study(edit rng, Size(size) / 2, each(Repeats.all))
  var shuffled = copy subjects
  for edit subject in shuffled { rng.shuffle(edit subject.changes) }

  expect riskset.sample(shuffled, design, seed) == riskset.sample(subjects, design, seed)
}

const last_day = 730

// Subscribers in odd positions have an exposure that does nothing, but they're likelier to move to
// a plan that people leave three times as fast.
fn subscribers() -> List<Subject> {
  var rng = random.new(1)
  List.filled_by(30_000, position => {
    is_due = rng.chance(if position % 2 == 1 { 0.7 } else { 0.2 })
    upgrade = 2 + rng.below(698)

    // This is how many days it would stay on the basic plan, where premium days count as three.
    patience = -(1.0 - rng.float()).ln() * 12_000.0
    basic_days = if is_due { min(patience, F64(upgrade - 1)) } else { patience }
    leaves = 1 + (basic_days + (patience - basic_days) / 3.0).to_int_clamped(0, last_day)
    Subject {
      periods: [Period { from: 1, through: min(leaves, last_day) }],
      events: if leaves <= last_day { [leaves] } else { [] },
      labels: ["basic"],
      changes: if is_due { [to("premium", upgrade)] } else { [] },
    }
  })
}

fn plan_on(day: Int, subject: Subject) -> Text {
  if subject.changes.any(change => change.time <= day) { "premium" } else { "basic" }
}

// The other tests take the rule as given. This one asks whether it gives a sound study.
test "a harmless exposure looks harmless if the changes of plan are listed, and harmful if not" {
  subjects = subscribers()
  design = Design { controls_per_case: 4 }
  sample = riskset.sample(subjects, design, 1)
  for set in sample.sets {
    plan = plan_on(set.time, subjects[set.case])
    expect set.labels == [plan] and set.controls.size == 4
    expect set.controls.all(control => plan_on(set.time, subjects[control]) == plan)
  }

  expect 0.85 < estimated_ratio(sample) < 1.15

  // Each subscriber is counted once, however many plans it had.
  expect sample.chosen.sum(chosen => chosen.weight).is_near(30_000.0, 1000.0)

  first_plans = subjects.map(subject => Subject { ..subject, changes: [] })
  expect 1.25 < estimated_ratio(riskset.sample(first_plans, design, 1)) < 1.55
}
