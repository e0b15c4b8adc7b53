import ./study { Change }

test "own traits come first, and then every change in order of time" {
  earliest = Int.min_value()
  changes: List<Change> = [
    Change { time: 9, measures: [2] },
    Change { time: earliest, measures: [3] },
  ]
  subjects = [
    Subject { periods: [], measures: [1], changes },
    Subject { periods: [], measures: [4], changes: [Change { time: 7, measures: [5] }] },
  ]

  expect profiles_of(subjects).map(each => (Int(each.subject), each.since, each.traits.measures[0]))
    == [(0, earliest, 1), (1, earliest, 4), (0, earliest, 3), (1, 7, 5), (0, 9, 2)]
}
