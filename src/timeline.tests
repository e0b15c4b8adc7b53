fn period(from: Int, through: Int) -> Period { Period { from, through } }

// Returns the times from 0 to 12 at which the subject's boundaries put it at risk.
fn times_at_risk(subject: Subject) -> List<Int> {
  all = boundaries([subject])
  List.filled_by(13, time => Int(time)).filter(time => {
    all.filter(boundary => boundary.time <= time).sum(boundary => boundary.step) > 0
  })
}

test "a subject is at risk at both ends of a period, and not in a gap" {
  expect times_at_risk(Subject { periods: [period(7, 8), period(1, 3)] }) == [1, 2, 3, 7, 8]
}

test "the end of one period doesn't end another that overlaps it" {
  expect times_at_risk(Subject { periods: [period(1, 5), period(2, 3)] }) == [1, 2, 3, 4, 5]
}

test "the first event ends the risk for good, whether or not it was observed" {
  periods: List<Period> = [period(1, 4), period(7, 12)]
  expect times_at_risk(Subject { periods, events: [9, 3] }) == [1, 2]
  expect times_at_risk(Subject { periods, events: [6] }) == [1, 2, 3, 4]
  expect times_at_risk(Subject { periods, events: [each(0, 1)] }).is_empty()
}

test "a period can cover all of time" {
  periods: List<Period> = [period(Int.min_value(), Int.max_value())]
  expect times_at_risk(Subject { periods }).size == 13
  expect times_at_risk(Subject { periods, events: [Int.min_value()] }).is_empty()
}
