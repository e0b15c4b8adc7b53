// Compares the package with a slow model that was written from the spec, and shares no code with
// it.

import random { Rng }
import riskset { Design, Period, Subject, Tolerance }

fn was_present(subject: Subject, time: Int) -> Bool {
  subject.periods.any(period => period.from <= time and time <= period.through)
}

fn candidates(subjects: [Subject], design: Design, case: Size, time: Int) -> List<Size> {
  var found = List<Size>()
  for position, subject in subjects {
    is_near = every i, tolerance in design.tolerances {
      (subject.measures[i] - subjects[case].measures[i]).abs() <= tolerance
    }

    is_match = is_near and subject.labels == subjects[case].labels
    is_at_risk = was_present(subject, time) and subject.events.all(event => event > time)
    if position != case and is_match and is_at_risk { found.push(position) }
  }

  found
}

// Returns the time and the subject of each observed event.
fn observed_events(subjects: [Subject]) -> List<(Int, Size)> {
  var events = List<(Int, Size)>()
  for position, subject in subjects {
    for time in subject.events.filter(time => was_present(subject, time)) {
      events.push((time, position))
    }
  }

  events.sorted()
}

// Times and traits have few values, so that ties, gaps and overlaps are all common.
fn random_study(edit rng: Rng, size: Size) -> (List<Subject>, Design) {
  label_count = rng.below(3)
  design = Design {
    controls_per_case: 1 + rng.below(4),
    tolerances: List.filled_by(rng.below(4), _ => Tolerance(rng.below(7))),
    unobserved_events: :censor,
  }

  subjects = List.filled_by(size, _ => Subject {
    periods: List.filled_by(rng.below(4), _ => {
      from = rng.between(-5, 15)
      Period { from, through: from + rng.below(15) }
    }),
    events: List.filled_by(rng.below(2) * rng.below(3), _ => rng.between(-6, 30)),
    labels: List.filled_by(label_count, _ => "{rng.below(2)}"),
    measures: design.tolerances.map(_ => rng.between(-5, 5)),
  })

  (subjects, design)
}

fn expect_agreement(subjects: [Subject], design: Design, seed: Int) {
  sample = riskset.sample(subjects, design, seed)
  expect sample.sets.map(set => (set.time, set.case)) == observed_events(subjects)

  for set in sample.sets {
    pool = candidates(subjects, design, set.case, set.time)
    expect set.candidates == pool.size
    expect set.is_short == (pool.size < design.controls_per_case)
    expect set.controls.size == min(pool.size, design.controls_per_case)
    expect set.controls == pool.filter(candidate => set.controls.has(candidate))
  }
}

test "small studies agree with the model" (seed: u32, size: u8) {
  var rng = random.new(seed)
  (subjects, design) = random_study(edit rng, Size(size) / 4)
  expect_agreement(subjects, design, seed)
}

test "studies that need deep trees agree with the model" {
  var rng = random.new(each(0..6))
  (subjects, design) = random_study(edit rng, 700)
  expect_agreement(subjects, design, 1)
}
