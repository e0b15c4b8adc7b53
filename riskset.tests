// Checks the sets of the simplest studies. The tests of each other rule have a file in tests/.

import ./tests/helpers { full_sets, observed }

test "a case is short only if it has fewer candidates than were asked for" {
  subjects = [observed(0, 9, [1]), observed(0, 9, [2]), observed(0, 9, [3]), observed(0, 9, [4])]
  sets = sample(subjects, Design { controls_per_case: 2 }, 1).sets
  expect sets.map(set => set.candidates) == [3, 2, 1, 0]
  expect sets.map(set => set.controls.size) == [2, 2, 1, 0]
  expect sets.map(set => set.is_short) == [false, false, true, true]
}

test "without events there are no sets" {
  expect full_sets([]).is_empty() and full_sets([observed(0, 9)]).is_empty()
}
