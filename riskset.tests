import ./tests/helpers { controls_of, full_sets, observed, one_control }

test "controls were under observation at the case's time" {
  away = Subject { periods: [Period { from: 0, through: 4 }, Period { from: 6, through: 9 }] }
  subjects = [
    observed(0, 9, [5]),
    observed(0, 4),
    observed(0, 5),
    observed(5, 9),
    observed(6, 9),
    away,
  ]

  expect controls_of(full_sets(subjects)) == [[2, 3]]
}

test "a subject that fails later is eligible until then, and a control can be used again" {
  subjects = [observed(0, 9, [3]), observed(0, 9, [4]), observed(0, 9)]
  expect controls_of(full_sets(subjects)) == [[1, 2], [2]]
}

test "subjects that fail at the same time aren't each other's controls" {
  subjects = [observed(0, 9, [3]), observed(0, 9, [3]), observed(0, 9)]
  expect controls_of(full_sets(subjects)) == [[2], [2]]
}

test "an included repeat gets a set, but its subject isn't a control in between" {
  subjects = [observed(0, 9, [7, 2]), observed(0, 9, [5]), observed(0, 9)]
  design = Design { ..one_control, repeat_events: :include }
  expect controls_of(full_sets(subjects, design)) == [[1, 2], [2], [2]]
}

test "with repeats, an event that's listed twice gets two sets, and gives two chances" {
  subjects = [observed(0, 9, [3, 3]), observed(0, 9), observed(0, 9)]
  drawn = sample(subjects, Design { ..one_control, repeat_events: :include }, 1)
  expect drawn.sets.map(set => set.time) == [3, 3]
  expect drawn.chances == [1.0, 0.75, 0.75]
}

test "a censored event gets no set, and still ends its subject's risk" {
  subjects = [observed(0, 9, [5]), observed(3, 9, [1]), observed(0, 6, [8])]
  design = Design { controls_per_case: 9, unobserved_events: :censor }
  expect controls_of(sample(subjects, design, 1).sets) == [[2]]
  expect sample(subjects, Design { controls_per_case: 9 }, 1) fails InvalidSubject {
    subject: 1,
    reason: :unobserved_event(1),
  }
}

test "controls meet all of the matching rules" {
  subjects = [
    observed(0, 9, [5], labels: ["north"], measures: [40, 7]),
    observed(0, 9, labels: ["north"], measures: [42, 6]),
    observed(0, 9, labels: ["south"], measures: [40, 7]),
    observed(0, 9, labels: ["north"], measures: [43, 7]),
    observed(0, 9, labels: ["north"], measures: [40, 5]),
  ]

  expect controls_of(full_sets(subjects, Design { ..one_control, tolerances: [2, 1] })) == [[1]]
}

test "subjects that share their measures each count as a candidate" {
  measures: List<List<Int>> = [[0, 0], [0, 1], [1, 1], [2, 0], [0, 0], [0, 2]]
  var subjects = measures.map(own => observed(measures: own))
  subjects[0].events = [10]
  drawn = sample(subjects, Design { ..one_control, tolerances: [1, 1] }, 1)
  expect drawn.sets.map(set => set.candidates) == [3] and drawn.censored_events == 0
  expect drawn.chances == [1.0, 1.0 / 3.0, 1.0 / 3.0, 0.0, 1.0 / 3.0, 0.0]
}

test "a case is short only if it has fewer candidates than were asked for" {
  subjects = [observed(0, 9, [1]), observed(0, 9, [2]), observed(0, 9, [3]), observed(0, 9, [4])]
  sets = sample(subjects, Design { controls_per_case: 2 }, 1).sets
  expect sets.map(set => set.candidates) == [3, 2, 1, 0]
  expect sets.map(set => set.controls.size) == [2, 2, 1, 0]
  expect sets.map(set => set.is_short) == [false, false, true, true]
}

test "without events there are no sets" {
  expect full_sets([]).is_empty() and full_sets([observed(0, 9)]).is_empty()
}

test "events can be at the first and last possible times" {
  (first, last) = (Int.min_value(), Int.max_value())
  subjects = [observed(first, last, [last]), observed(first, last, [first]), observed(first, last)]
  design = Design { controls_per_case: Int.max_value() }
  expect controls_of(sample(subjects, design, 1).sets) == [[0, 2], [2]]
}

test "the seed decides the sample" {
  subjects = List.filled_by(99, i => observed(0, 9, if i < 9 { [i] } else { [] }))
  design = Design { controls_per_case: 2 }
  expect sample(subjects, design, 1) == sample(subjects, design, 1)
  expect sample(subjects, design, 1).sets != sample(subjects, design, 2).sets
}

test "a subject's chance grows with each draw that it's a candidate for" {
  // The first draw is one of 4, and the second is one of 2.
  subjects = [
    observed(0, 9, [2]),
    observed(0, 9, [6]),
    observed(0, 9),
    observed(0, 3),
    observed(0, 3),
    observed(5, 9),
    observed(3, 5),
  ]

  drawn = sample(subjects, one_control, each(0..5))
  expect drawn.chances == [1.0, 1.0, 0.625, 0.25, 0.25, 0.5, 0.0]
}

// README.md warns of this: the weights say that a half failed, where a tenth did.
test "the weights stand only for the subjects with a chance" {
  subjects = List.filled_by(10, position => Subject {
    ..observed(1, 100, if position == 0 { [10] } else { [] }),
    labels: [if position < 2 { "north" } else { "south" }],
  })

  drawn = sample(subjects, one_control, 1)
  expect drawn.chosen == [Chosen { subject: 0, weight: 1.0 }, Chosen { subject: 1, weight: 1.0 }]
  expect drawn.subjects_without_chance == 8
}

test "a history is listed once, however many sets it's in" {
  subjects = [observed(0, 9), observed(0, 9, [4]), observed(7, 9), observed(0, 9, [2, 3])]
  drawn = sample(subjects, Design { controls_per_case: 2, repeat_events: each(Repeats.all) }, 1)
  expect drawn.chosen.map(chosen => chosen.subject) == [0, 1, 3]
  expect drawn.chosen.all(chosen => chosen.weight == 1.0)
}
