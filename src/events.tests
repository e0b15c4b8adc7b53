import ./study { Period }

test "with repeats, each observed event is a case, in order of time and then of subject" {
  periods: List<Period> = [Period { from: 0, through: 9 }]
  subjects = [Subject { periods, events: [8, 3, 11] }, Subject { periods, events: [3, 1] }]
  cases = classify(subjects, :include).cases
  expect cases.map(case => (case.time, Int(case.subject))) == [(1, 1), (3, 0), (3, 1), (8, 0)]
}
