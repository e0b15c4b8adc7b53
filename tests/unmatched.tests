// Checks what each choice of design does with an event that has no candidates.

import random
import riskset { Change, Design, Repeats, Subject }
import ./helpers { dropped, observed, one_control, outline, weights }
import ./studies { changing_study }

const dropping = Design { ..one_control, unmatched_events: :drop }

fn with_one_in_the_south() -> List<Subject> {
  [
    observed(events: [10], labels: ["north"]),
    observed(events: [20], labels: ["south"]),
    observed(labels: ["north"]),
    observed(labels: ["north"]),
  ]
}

test "a dropped event gets no set, and its subject has no chance and isn't examined" {
  sample = riskset.sample(with_one_in_the_south(), dropping, each(0..5))
  expect outline(sample) == [(10, 0, 2)] and dropped(sample) == [(20, 1)]
  expect sample.chances == [1.0, 0.0, 0.5, 0.5] and sample.subjects_without_chance == 1
  expect weights(sample) == [(0, 1.0), (Int(sample.sets[0].controls[0]), 2.0)]
}

test "by default an unmatched event gets a short set with no controls" {
  sample = riskset.sample(with_one_in_the_south(), one_control, each(0..5))
  expect outline(sample) == [(10, 0, 2), (20, 1, 0)] and sample.dropped_events.is_empty()
  expect sample.sets[1].is_short and sample.sets[1].controls.is_empty()
  expect sample.chances == [1.0, 1.0, 0.5, 0.5] and sample.subjects_without_chance == 0
  expect weights(sample) == [(0, 1.0), (1, 1.0), (Int(sample.sets[0].controls[0]), 2.0)]
}

test "a short set that has a control stays" {
  subjects = [
    observed(events: [10], labels: ["north"]),
    observed(labels: ["north"]),
    observed(events: [5], labels: ["south"]),
  ]
  sample = riskset.sample(subjects, Design { ..dropping, controls_per_case: 3 }, 1)
  expect outline(sample) == [(10, 0, 1)] and dropped(sample) == [(5, 2)]
  expect sample.sets[0].is_short and sample.sets[0].controls == [1]
  expect sample.chances == [1.0, 1.0, 0.0]
}

test "dropped events are in order of time, and then of subject" {
  subjects = [
    observed(events: [30], labels: ["north"]),
    observed(events: [30], labels: ["north"]),
    observed(events: [20], labels: ["south"]),
    observed(from: 31, labels: ["north"]),
  ]

  sample = riskset.sample(subjects, dropping, 1)
  expect sample.sets.is_empty() and sample.chosen.is_empty()
  expect dropped(sample) == [(20, 2), (30, 0), (30, 1)]
  expect sample.subjects_without_chance == 4
}

test "a repeat doesn't take the place of a dropped first event" {
  subjects = [observed(events: [10, 60], labels: ["north"]), observed(from: 50, labels: ["north"])]
  sample = riskset.sample(subjects, dropping, 1)
  expect sample.sets.is_empty() and dropped(sample) == [(10, 0)]
  expect sample.skipped_repeats == 1 and sample.subjects_without_chance == 2
}

test "each included repeat that's unmatched is dropped" {
  subjects = [observed(events: [60, 10, 10], labels: ["north"]), observed(labels: ["south"])]
  sample = riskset.sample(subjects, Design { ..dropping, repeat_events: :include }, 1)
  expect sample.sets.is_empty() and sample.skipped_repeats == 0
  expect dropped(sample) == [(10, 0), (10, 0), (60, 0)]
}

test "a dropped first event still ends its subject's time at risk" {
  subjects = [
    observed(events: [10], labels: ["north"]),
    observed(from: 50, events: [60], labels: ["north"]),
  ]
  sample = riskset.sample(subjects, dropping, 1)
  expect sample.sets.is_empty() and dropped(sample) == [(10, 0), (60, 1)]
}

test "an earlier set's candidate keeps that chance when its event is dropped, and is listed if drawn" {
  subjects = [
    observed(events: [10], labels: ["north"]),
    observed(events: [20], labels: ["north"]),
    observed(events: [20], labels: ["north"]),
  ]
  samples = List.filled_by(20, seed => riskset.sample(subjects, dropping, seed))
  for sample in samples {
    expect outline(sample) == [(10, 0, 2)] and dropped(sample) == [(20, 1), (20, 2)]
    expect sample.chances == [1.0, 0.5, 0.5] and sample.subjects_without_chance == 0
    expect weights(sample) == [(0, 1.0), (Int(sample.sets[0].controls[0]), 2.0)]
  }

  expect Set.of(samples.map(sample => sample.sets[0].controls[0])).size == 2
}

test "a change that takes a measure past the tolerance can leave an event unmatched" {
  north = observed(labels: ["north"], measures: [50])
  move = Change { time: 20, labels: ["south"], measures: [50] }
  subjects = [
    Subject { ..north, events: [10] },
    Subject { ..north, events: [40], changes: [move] },
    Subject { ..north, measures: [55], changes: [Change { ..move, measures: [56] }] },
  ]

  sample = riskset.sample(subjects, Design { ..dropping, tolerances: [5] }, 1)
  expect outline(sample) == [(10, 0, 2)] and dropped(sample) == [(40, 1)]
  expect sample.chances == [1.0, 0.5, 0.5]
}

test "a subject with one event dropped is still a case if another gets a set" {
  subjects = [observed(events: [10, 60], labels: ["north"]), observed(from: 50, labels: ["north"])]
  sample = riskset.sample(subjects, Design { ..dropping, repeat_events: :include }, 1)
  expect outline(sample) == [(60, 0, 1)] and dropped(sample) == [(10, 0)]
  expect weights(sample) == [(0, 1.0), (1, 1.0)] and sample.subjects_without_chance == 0
}

test "dropping unmatched events leaves just the sets with controls that the seed gives" (
  seed: u32,
  size: u8,
) {
  var rng = random.new(seed)
  (subjects, design) = changing_study(edit rng, Size(size), each(Repeats.all))
  kept = riskset.sample(subjects, design, seed)
  dropped = riskset.sample(subjects, Design { ..design, unmatched_events: :drop }, seed)
  expect dropped.sets == kept.sets.filter(set => not set.controls.is_empty())
  expect dropped.skipped_repeats == kept.skipped_repeats
  for position, chance in dropped.chances {
    if not dropped.dropped_events.any(event => event.subject == position) {
      expect chance == kept.chances[position]
    }
  }
}
