// Checks who can be a control: a subject that's at risk at the case's time, and that matches it.

import riskset { Design, Period, Subject }
import ./helpers { controls_of, full_sets, observed, one_control, outline }

test "controls were under observation at the case's time" {
  away = Subject { periods: [Period { from: 0, through: 4 }, Period { from: 6, through: 9 }] }
  subjects = [
    observed(0, 9, [5]),
    observed(0, 4),
    observed(0, 5),
    observed(5, 9),
    observed(6, 9),
    away,
  ]

  expect controls_of(full_sets(subjects)) == [[2, 3]]
}

test "a subject that fails later is eligible until then, and a control can be used again" {
  subjects = [observed(0, 9, [3]), observed(0, 9, [4]), observed(0, 9)]
  expect controls_of(full_sets(subjects)) == [[1, 2], [2]]
}

test "subjects that fail at the same time aren't each other's controls" {
  subjects = [observed(0, 9, [3]), observed(0, 9, [3]), observed(0, 9)]
  expect controls_of(full_sets(subjects)) == [[2], [2]]
}

fn with_periods(spans: [(Int, Int)]) -> Subject {
  Subject { periods: spans.map(((from, through)) => Period { from, through }) }
}

test "a subject counts once, whether its periods touch, overlap or last for one moment" {
  subjects = [
    observed(events: [50]),
    observed(events: [51]),
    with_periods([(1, 50), (51, 100)]),
    with_periods([(1, 60), (40, 100), (40, 100)]),
    observed(50, 50),
  ]

  sample = riskset.sample(subjects, one_control, 1)
  expect outline(sample) == [(50, 0, 4), (51, 1, 2)]
  expect sample.chances == [1.0, 1.0, 0.625, 0.625, 0.25]
}

test "events can be at the first and last possible times" {
  (first, last) = (Int.min_value(), Int.max_value())
  subjects = [observed(first, last, [last]), observed(first, last, [first]), observed(first, last)]
  design = Design { controls_per_case: Int.max_value() }
  expect controls_of(riskset.sample(subjects, design, 1).sets) == [[0, 2], [2]]
}

test "controls meet all of the matching rules" {
  subjects = [
    observed(0, 9, [5], labels: ["north"], measures: [40, 7]),
    observed(0, 9, labels: ["north"], measures: [42, 6]),
    observed(0, 9, labels: ["south"], measures: [40, 7]),
    observed(0, 9, labels: ["north"], measures: [43, 7]),
    observed(0, 9, labels: ["north"], measures: [40, 5]),
  ]

  expect controls_of(full_sets(subjects, Design { ..one_control, tolerances: [2, 1] })) == [[1]]
}

test "labels that differ by a capital or a space don't match" {
  var subjects = ["north", "North", "north ", "north"].map(site => observed(labels: [site]))
  subjects[0].events = [10]
  sample = riskset.sample(subjects, Design { controls_per_case: 2 }, 1)
  expect controls_of(sample.sets) == [[3]] and sample.sets[0].is_short
  expect sample.subjects_without_chance == 2
}

test "subjects that share their measures each count as a candidate" {
  measures: List<List<Int>> = [[0, 0], [0, 1], [1, 1], [2, 0], [0, 0], [0, 2]]
  var subjects = measures.map(own => observed(measures: own))
  subjects[0].events = [10]
  drawn = riskset.sample(subjects, Design { ..one_control, tolerances: [1, 1] }, 1)
  expect drawn.sets.map(set => set.candidates) == [3] and drawn.censored_events == 0
  expect drawn.chances == [1.0, 1.0 / 3.0, 1.0 / 3.0, 0.0, 1.0 / 3.0, 0.0]
}
