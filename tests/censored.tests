// Checks that events outside their subjects' periods are reported.

import riskset { Design, InvalidSubject, Period, Subject }
import ./helpers { controls_of, observed, one_control, outline }

const censoring = Design { ..one_control, unobserved_events: :censor }

test "periods that end a day before their events don't look as if nothing had failed" {
  subjects = List.filled(3, observed(1, 100, [101])) + [observed(1, 100)]
  sample = riskset.sample(subjects, censoring, 1)
  expect sample.sets.is_empty() and sample.subjects_without_chance == 4
  expect sample.censored_events == 3
  expect riskset.sample(subjects, one_control, 1) fails InvalidSubject {
    subject: 0,
    reason: :unobserved_event(101),
  }
}

fn with_six_events() -> List<Subject> {
  [observed(20, 100, [150, 5, 50, 150]), observed(1, 100, [30, 60]), observed(1, 55)]
}

test "each listing of an unobserved event is censored, whether it's a first event or a repeat" {
  sample = riskset.sample(with_six_events(), censoring, 1)
  expect outline(sample) == [(30, 1, 1)] and controls_of(sample.sets) == [[2]]
  expect sample.skipped_repeats == 2 and sample.dropped_events.is_empty()
  expect sample.censored_events == 3
}

test "as many are censored when repeats get sets and unmatched events are dropped" {
  design = Design { ..censoring, repeat_events: :include, unmatched_events: :drop }
  sample = riskset.sample(with_six_events(), design, 1)
  expect outline(sample) == [(30, 1, 1), (50, 0, 1)] and controls_of(sample.sets) == [[2], [2]]
  expect sample.skipped_repeats == 0
  expect sample.dropped_events == [riskset.DroppedEvent { time: 60, subject: 1 }]
  expect sample.censored_events == 3
}

test "an event in a gap or without any period is censored, and one at a period's end isn't" {
  periods: List<Period> = [Period { from: 7, through: 9 }, Period { from: 1, through: 3 }]
  subjects = [Subject { periods, events: [1, 3, 4, 6, 7, 9] }, Subject { periods: [], events: [2] }]
  expect riskset.sample(subjects, censoring, 1).censored_events == 3
}
