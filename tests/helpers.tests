// What the tests of `sample` share, to build a small study and to read its sample.

import riskset { Design, MatchedSet, Period, Sample, Subject }

pub const one_control = Design { controls_per_case: 1 }

// Returns a subject that was under observation for one period.
pub fn observed(
  from: Int = 1,
  through: Int = 100,
  take events: List<Int> = [],
  take labels: List<Text> = [],
  take measures: List<Int> = [],
) -> Subject {
  Subject { periods: [Period { from, through }], events, labels, measures }
}

// With more places than subjects, each set has all of its candidates as controls.
pub fn full_sets(subjects: [Subject], design: Design = one_control) -> List<MatchedSet> {
  riskset.sample(subjects, Design { ..design, controls_per_case: subjects.size + 1 }, 1).sets
}

pub fn controls_of(sets: [MatchedSet]) -> List<List<Size>> { sets.map(set => set.controls) }

// Returns the time, the case and the number of candidates of each set.
pub fn outline(sample: Sample) -> List<(Int, Int, Int)> {
  sample.sets.map(set => (set.time, Int(set.case), Int(set.candidates)))
}

// Returns the time and the subject of each dropped event.
pub fn dropped(sample: Sample) -> List<(Int, Int)> {
  sample.dropped_events.map(event => (event.time, Int(event.subject)))
}

// Returns each chosen subject and its weight.
pub fn weights(sample: Sample) -> List<(Int, F64)> {
  sample.chosen.map(chosen => (Int(chosen.subject), chosen.weight))
}

pub fn expect_chances(sample: Sample, expected: [F64]) {
  expect sample.chances.size == expected.size
  for position, chance in sample.chances { expect chance.is_near(expected[position], 1e-15) }
}

// Mantel and Haenszel's estimate of how many times as fast the subjects in odd positions fail as
// the rest. Every set has to be the same size, so that it just compares two kinds of mixed pair.
pub fn estimated_ratio(sample: Sample) -> F64 {
  var pairs = [0, 0]
  for set in sample.sets {
    pairs[set.case % 2] += set.controls.count(control => control % 2 != set.case % 2)
  }

  F64(pairs[1]) / F64(pairs[0])
}
