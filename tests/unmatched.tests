// Checks what each choice of design does with an event that has no candidates.

import riskset { Change, Design, Period, Sample, Subject }

const dropping = Design { controls_per_case: 1, unmatched_events: :drop }

fn subject_at(site: Str, take events: List<Int> = [], from: Int = 1) -> Subject {
  Subject { periods: [Period { from, through: 100 }], events, labels: [site] }
}

// Returns the time, the case and the number of candidates of each set.
fn outline(sample: Sample) -> List<(Int, Int, Int)> {
  sample.sets.map(set => (set.time, Int(set.case), Int(set.candidates)))
}

// Returns the time and the subject of each dropped event.
fn dropped(sample: Sample) -> List<(Int, Int)> {
  sample.dropped_events.map(event => (event.time, Int(event.subject)))
}

fn weights(sample: Sample) -> List<(Int, F64)> {
  sample.chosen.map(chosen => (Int(chosen.subject), chosen.weight))
}

fn with_one_in_the_south() -> List<Subject> {
  [subject_at("north", [10]), subject_at("south", [20]), subject_at("north"), subject_at("north")]
}

test "a dropped event gets no set, and its subject has no chance and isn't examined" {
  sample = riskset.sample(with_one_in_the_south(), dropping, each(0..5))
  expect outline(sample) == [(10, 0, 2)] and dropped(sample) == [(20, 1)]
  expect sample.chances == [1.0, 0.0, 0.5, 0.5] and sample.subjects_without_chance == 1
  expect weights(sample) == [(0, 1.0), (Int(sample.sets[0].controls[0]), 2.0)]
}

test "by default an unmatched event gets a short set with no controls" {
  sample = riskset.sample(with_one_in_the_south(), Design { controls_per_case: 1 }, each(0..5))
  expect outline(sample) == [(10, 0, 2), (20, 1, 0)] and sample.dropped_events.is_empty()
  expect sample.sets[1].is_short and sample.sets[1].controls.is_empty()
  expect sample.chances == [1.0, 1.0, 0.5, 0.5] and sample.subjects_without_chance == 0
  expect weights(sample) == [(0, 1.0), (1, 1.0), (Int(sample.sets[0].controls[0]), 2.0)]
}

test "a short set that has a control stays" {
  subjects = [subject_at("north", [10]), subject_at("north"), subject_at("south", [5])]
  sample = riskset.sample(subjects, Design { ..dropping, controls_per_case: 3 }, 1)
  expect outline(sample) == [(10, 0, 1)] and dropped(sample) == [(5, 2)]
  expect sample.sets[0].is_short and sample.sets[0].controls == [1]
  expect sample.chances == [1.0, 1.0, 0.0]
}

test "dropped events are in order of time, and then of subject" {
  subjects = [
    subject_at("north", [30]),
    subject_at("north", [30]),
    subject_at("south", [20]),
    subject_at("north", from: 31),
  ]

  sample = riskset.sample(subjects, dropping, 1)
  expect sample.sets.is_empty() and sample.chosen.is_empty()
  expect dropped(sample) == [(20, 2), (30, 0), (30, 1)]
  expect sample.subjects_without_chance == 4
}

test "a repeat doesn't take the place of a dropped first event" {
  subjects = [subject_at("north", [10, 60]), subject_at("north", from: 50)]
  sample = riskset.sample(subjects, dropping, 1)
  expect sample.sets.is_empty() and dropped(sample) == [(10, 0)]
  expect sample.skipped_repeats == 1 and sample.subjects_without_chance == 2
}

test "each included repeat that's unmatched is dropped" {
  subjects = [subject_at("north", [60, 10, 10]), subject_at("south")]
  sample = riskset.sample(subjects, Design { ..dropping, repeat_events: :include }, 1)
  expect sample.sets.is_empty() and sample.skipped_repeats == 0
  expect dropped(sample) == [(10, 0), (10, 0), (60, 0)]
}

test "a change can leave an event unmatched, and a censored event isn't listed as dropped" {
  subjects = [
    subject_at("north", [150]),
    Subject { ..subject_at("north", [40]), changes: [Change { time: 20, labels: ["south"] }] },
    subject_at("north", [50]),
  ]

  sample = riskset.sample(subjects, Design { ..dropping, unobserved_events: :censor }, 1)
  expect outline(sample) == [(50, 2, 1)] and dropped(sample) == [(40, 1)]
  expect not sample.sets[0].is_short and sample.sets[0].controls == [0]
  expect sample.chances == [1.0, 0.0, 1.0]
}

test "a dropped first event still ends its subject's time at risk" {
  subjects = [subject_at("north", [10]), subject_at("north", [60], from: 50)]
  sample = riskset.sample(subjects, dropping, 1)
  expect sample.sets.is_empty() and dropped(sample) == [(10, 0), (60, 1)]
}

test "an earlier set's candidate keeps that chance when its event is dropped, and is listed if drawn" {
  subjects = [subject_at("north", [10]), subject_at("north", [20]), subject_at("north", [20])]
  samples = List.filled_by(20, seed => riskset.sample(subjects, dropping, seed))
  for sample in samples {
    expect outline(sample) == [(10, 0, 2)] and dropped(sample) == [(20, 1), (20, 2)]
    expect sample.chances == [1.0, 0.5, 0.5] and sample.subjects_without_chance == 0
    expect weights(sample) == [(0, 1.0), (Int(sample.sets[0].controls[0]), 2.0)]
  }

  expect Set.of(samples.map(sample => sample.sets[0].controls[0])).size == 2
}

test "a subject with one event dropped is still a case if another gets a set" {
  subjects = [subject_at("north", [10, 60]), subject_at("north", from: 50)]
  sample = riskset.sample(subjects, Design { ..dropping, repeat_events: :include }, 1)
  expect outline(sample) == [(60, 0, 1)] and dropped(sample) == [(10, 0)]
  expect weights(sample) == [(0, 1.0), (1, 1.0)] and sample.subjects_without_chance == 0
}
