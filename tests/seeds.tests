// Checks that a seed repeats its sample, so that users can repeat their studies.

import random
import riskset { Change, Design, Period, Sample, Subject }
import ./helpers { controls_of, observed, outline }

test "the seed decides the sample" {
  subjects = List.filled_by(99, i => observed(0, 9, if i < 9 { [i] } else { [] }))
  design = Design { controls_per_case: 2 }
  expect riskset.sample(subjects, design, 1) == riskset.sample(subjects, design, 1)
  expect riskset.sample(subjects, design, 1).sets != riskset.sample(subjects, design, 2).sets
}

// Half of the measures are 0, and some sites are too small to fill a leaf of the index.
fn fleet(label_count: Size, measure_count: Size) -> List<Subject> {
  var rng = random.new(1)
  traits = List.filled_by(4000, _ => Change {
    time: rng.below(100),
    labels: List.filled_by(label_count, _ => "{rng.below(1 + rng.below(60))}"),
    measures: List.filled_by(measure_count, _ => rng.below(2) * rng.below(50)),
  })

  List.filled_by(3000, position => Subject {
    periods: [Period { from: rng.below(30), through: 100 }],
    events: if position % 10 == 0 { [30 + rng.below(70)] } else { [] },
    labels: traits[position].labels,
    measures: traits[position].measures,
    changes: if position < 1000 { [traits[3000 + position]] } else { [] },
  })
}

// This depends on every control, and on every bit of every chance.
fn fingerprint(sample: Sample) -> u64 {
  controls = sample.sets.flat_map(set => set.controls.map(control => u64(control)))
  var hash: u64 = 0
  for number in controls + sample.chances.map(chance => chance.bits()) {
    hash = (hash ^ (hash >> 32) ^ number) *% 1_099_511_628_211
  }

  hash
}

// Without a tolerance, there's no measure.
fn fingerprint_of_study(label_count: Size, tolerance: riskset.Tolerance?) -> u64 {
  tolerances: List<riskset.Tolerance> = if tolerance is some(one) { [one] } else { [] }
  design = Design { controls_per_case: 3, tolerances }
  fingerprint(riskset.sample(fleet(label_count, tolerances.size), design, 7))
}

// A study with at most one measure has to give the sample that it always has. If this fails, mend
// the package and not the numbers here.
test fingerprint_of_study {
  0, none => 939579406386545019
  1, none => 18203505439244185001
  2, none => 11790389801048531440
  0, 0    => 1928415065036195078
  0, 5    => 16641040900384820016
  1, 0    => 15232878243018952030
  1, 5    => 10310253735804275570
  2, 20   => 987930968825449295
}

test "a study with two measures that are mostly 0 gives its recorded sample" {
  subjects = List.filled_by(
    200,
    i => observed(events: if i < 2 { [10 + i] } else { [] }, measures: [
      if i % 5 == 0 { i % 7 } else { 0 },
      if i % 4 == 1 { i % 3 } else { 0 },
    ]),
  )

  sample = riskset.sample(subjects, Design { controls_per_case: 3, tolerances: [1, 1] }, 1)
  expect outline(sample) == [(10, 0, 158), (11, 1, 170)] and sample.subjects_without_chance == 28

  // These are no promise to users. A change that's meant to reorder the index may alter them.
  expect controls_of(sample.sets) == [[118, 131, 158], [35, 94, 171]]
}
