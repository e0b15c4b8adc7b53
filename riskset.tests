// Checks the sets of the simplest studies. The tests of each other rule have a file in tests/.

import ./tests/helpers { controls_of, full_sets, observed, outline, weights }

test "the study in README.md gives the sets, weights and counts that it shows" {
  subjects = [
    observed(1, 365, [40, 300], labels: ["north"], measures: [50]),
    observed(1, 365, [200], labels: ["north"], measures: [52]),
    observed(1, 365, labels: ["north"], measures: [47]),
    observed(1, 365, labels: ["north"], measures: [45]),
    Subject {
      ..observed(1, 365, labels: ["south"], measures: [50]),
      changes: [Change { time: 100, labels: ["north"], measures: [53] }],
    },
  ]

  drawn = sample(subjects, Design { controls_per_case: 2, tolerances: [5] }, 1)
  expect outline(drawn) == [(40, 0, 3), (200, 1, 2)]
  expect controls_of(drawn.sets) == [[2, 3], [2, 4]] and drawn.sets.all(set => not set.is_short)
  expect weights(drawn) == [(0, 1.0), (1, 1.0), (2, 1.0), (3, 1.5), (4, 1.0)]
  expect drawn.skipped_repeats == 1 and drawn.subjects_without_chance == 0
}

test "a case is short only if it has fewer candidates than were asked for" {
  subjects = [observed(0, 9, [1]), observed(0, 9, [2]), observed(0, 9, [3]), observed(0, 9, [4])]
  sets = sample(subjects, Design { controls_per_case: 2 }, 1).sets
  expect sets.map(set => set.candidates) == [3, 2, 1, 0]
  expect sets.map(set => set.controls.size) == [2, 2, 1, 0]
  expect sets.map(set => set.is_short) == [false, false, true, true]
}

test "without events there are no sets" {
  expect full_sets([]).is_empty() and full_sets([observed(0, 9)]).is_empty()
}
