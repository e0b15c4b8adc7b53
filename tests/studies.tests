// Makes up random studies, for the tests that try a rule on many of them.

import random { Rng }
import riskset { Change, Design, Period, Repeats, Subject, Tolerance }

// Times and traits have few values, so that ties, gaps and overlaps are all common.
pub fn random_study(edit rng: Rng, size: Size, repeat_events: Repeats) -> (List<Subject>, Design) {
  label_count = rng.below(3)
  design = Design {
    controls_per_case: 1 + rng.below(4),
    tolerances: List.filled_by(rng.below(4), _ => Tolerance(rng.below(7))),
    unobserved_events: :censor,
    repeat_events,
  }

  subjects = List.filled_by(size, _ => Subject {
    periods: List.filled_by(rng.below(4), _ => {
      from = rng.between(-5, 15)
      Period { from, through: from + rng.below(15) }
    }),
    events: List.filled_by(rng.below(2) * rng.below(3), _ => rng.between(-6, 30)),
    labels: List.filled_by(label_count, _ => "{rng.below(2)}"),
    measures: design.tolerances.map(_ => rng.between(-5, 5)),
  })

  (subjects, design)
}

// The changes are in no order, fall inside and outside the periods, and often return to earlier
// traits. Some are listed twice.
pub fn changing_study(
  edit rng: Rng,
  size: Size,
  repeat_events: Repeats,
) -> (List<Subject>, Design) {
  var (subjects, design) = random_study(edit rng, size, repeat_events)
  for edit subject in subjects {
    for _ in 0..rng.below(6) {
      time = rng.between(-8, 32)
      change = subject.changes.first_where(listed => listed.time == time) else Change {
        time,
        labels: subject.labels.map(_ => "{rng.below(2)}"),
        measures: subject.measures.map(_ => rng.between(-5, 5)),
      }

      subject.changes.push(change)
    }
  }

  (subjects, design)
}
