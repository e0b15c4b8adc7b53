// Checks what each choice of design does with an event that's outside its subject's periods.

import riskset { Change, Design, InvalidSubject, Period, Repeats, Subject }
import ./helpers { controls_of, dropped, expect_chances, observed, one_control, outline }

const censoring = Design { ..one_control, unobserved_events: :censor }

test "periods that end a day before their events don't look as if nothing had failed" {
  subjects = List.filled(3, observed(1, 100, [101])) + [observed(1, 100)]
  sample = riskset.sample(subjects, censoring, 1)
  expect sample.sets.is_empty() and sample.subjects_without_chance == 4
  expect sample.censored_events == 3
  expect riskset.sample(subjects, one_control, 1) fails InvalidSubject {
    subject: 0,
    reason: :unobserved_event(101),
  }
}

fn with_six_events() -> List<Subject> {
  [observed(20, 100, [150, 5, 50, 150]), observed(1, 100, [30, 60]), observed(1, 55)]
}

test "each listing of an unobserved event is censored, whether it's a first event or a repeat" {
  sample = riskset.sample(with_six_events(), censoring, 1)
  expect outline(sample) == [(30, 1, 1)] and controls_of(sample.sets) == [[2]]
  expect sample.skipped_repeats == 2 and sample.dropped_events.is_empty()
  expect sample.censored_events == 3
}

test "as many are censored when repeats get sets and unmatched events are dropped" {
  design = Design { ..censoring, repeat_events: :include, unmatched_events: :drop }
  sample = riskset.sample(with_six_events(), design, 1)
  expect outline(sample) == [(30, 1, 1), (50, 0, 1)] and controls_of(sample.sets) == [[2], [2]]
  expect sample.skipped_repeats == 0
  expect sample.dropped_events == [riskset.DroppedEvent { time: 60, subject: 1 }]
  expect sample.censored_events == 3
}

test "an event in a gap or without any period is censored, and one at a period's end isn't" {
  periods: List<Period> = [Period { from: 7, through: 9 }, Period { from: 1, through: 3 }]
  subjects = [Subject { periods, events: [1, 3, 4, 6, 7, 9] }, Subject { periods: [], events: [2] }]
  expect riskset.sample(subjects, censoring, 1).censored_events == 3
}

test "a censored event gets no set, and still ends its subject's risk" {
  subjects = [observed(0, 9, [5]), observed(3, 9, [1]), observed(0, 6, [8])]
  design = Design { controls_per_case: 9, unobserved_events: :censor }
  expect controls_of(riskset.sample(subjects, design, 1).sets) == [[2]]
  expect riskset.sample(subjects, Design { controls_per_case: 9 }, 1) fails InvalidSubject {
    subject: 1,
    reason: :unobserved_event(1),
  }
}

test "an event after a censored one is a repeat, which doesn't make its subject a case" {
  periods: List<Period> = [Period { from: 1, through: 20 }, Period { from: 41, through: 100 }]
  subjects = [Subject { periods, events: [30, 50] }, observed(events: [10]), observed()]

  firsts = riskset.sample(subjects, censoring, 1)
  expect outline(firsts) == [(10, 1, 2)]
  expect_chances(firsts, [0.5, 1.0, 0.5])
  expect firsts.skipped_repeats == 1

  all = riskset.sample(subjects, Design { ..censoring, repeat_events: :include }, 1)
  expect outline(all) == [(10, 1, 2), (50, 0, 1)] and all.sets[1].controls == [2]
  expect all.chances == [1.0, 1.0, 1.0]
}

test "an unobserved repeat is refused unless the design censors it" {
  retired = observed(through: 40, events: [10, 50])
  subjects = [retired, observed()]
  design = Design { ..one_control, repeat_events: each(Repeats.all) }
  expect riskset.sample(subjects, design, 1) fails InvalidSubject {
    subject: 0,
    reason: :unobserved_event(50),
  }

  censored = riskset.sample(subjects, Design { ..design, unobserved_events: :censor }, 1)
  expect outline(censored) == [(10, 0, 1)]
  expect censored.skipped_repeats == 0
}

test "a change can leave an event unmatched, and a censored event isn't listed as dropped" {
  subjects = [
    observed(events: [150], labels: ["north"]),
    Subject {
      ..observed(events: [40], labels: ["north"]),
      changes: [Change { time: 20, labels: ["south"] }],
    },
    observed(events: [50], labels: ["north"]),
  ]

  sample = riskset.sample(subjects, Design { ..censoring, unmatched_events: :drop }, 1)
  expect outline(sample) == [(50, 2, 1)] and dropped(sample) == [(40, 1)]
  expect not sample.sets[0].is_short and sample.sets[0].controls == [0]
  expect sample.chances == [1.0, 0.0, 1.0]
}

test "each listed event has a set, or is dropped, skipped or censored" {
  subjects = [
    observed(events: [10, 10, 150], labels: ["south"]),
    observed(events: [20], labels: ["north"]),
    observed(events: [30], labels: ["north"]),
  ]

  sample = riskset.sample(subjects, Design { ..censoring, unmatched_events: :drop }, 1)
  expect outline(sample) == [(20, 1, 1)] and controls_of(sample.sets) == [[2]]
  expect dropped(sample) == [(10, 0), (30, 2)]
  expect sample.skipped_repeats == 1 and sample.censored_events == 1
  expect sample.chances == [0.0, 1.0, 1.0]
}
