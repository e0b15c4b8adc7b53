const design = Design { controls_per_case: 1 }

const sound = Subject {
  periods: [Period { from: 0, through: 9 }, Period { from: 20, through: 29 }],
}

test "an event can be at either end of any period" {
  validate([Subject { ..sound, events: [each(0, 9, 20, 29)] }], design)
}

test "no subjects, no periods and a period of one moment are all accepted" {
  validate([], design)
  validate([Subject { periods: [] }, Subject { periods: [Period { from: 3, through: 3 }] }], design)
}

test "an event before, between or after the periods is refused unless the design censors it" {
  time = each(-1, 10, 19, 30)
  subjects = [sound, Subject { ..sound, events: [5, time] }]
  expect validate(subjects, design) fails InvalidSubject {
    subject: 1,
    reason: :unobserved_event(time),
  }

  validate(subjects, Design { ..design, unobserved_events: :censor })
}

test "an event is observed if any period has it, however they overlap" (spans: List<(u8, u8)>) {
  periods = spans.map(((from, length)) => Period { from, through: Int(from) + length / 8 })
  subject = Subject { periods, events: List.filled_by(290, i => 288 - i) }
  expect subject.observed_flags()
    == subject.events.map(time => periods.any(period => period.from <= time <= period.through))
}

test "a period that ends before it starts is refused" {
  period = Period { from: 4, through: 3 }
  unobserved_events = each(Unobserved.all)
  expect validate([Subject { periods: [period] }], Design {
    ..design,
    unobserved_events,
  }) fails InvalidSubject { subject: 0, reason: :reversed_period(period) }
}

test "every subject needs the same traits" {
  expect validate([sound, Subject { ..sound, labels: ["north"] }], design) fails InvalidSubject {
    subject: 1,
    reason: :wrong_label_count,
  }

  expect validate([Subject { ..sound, measures: [40] }], design) fails InvalidSubject {
    subject: 0,
    reason: :wrong_measure_count,
  }

  expect validate([sound], Design { ..design, tolerances: [2] }) fails InvalidSubject {
    subject: 0,
    reason: :wrong_measure_count,
  }
}

test "of several subjects with problems, the first is named" {
  reversed = Subject { periods: [Period { from: 4, through: 3 }] }
  subjects = [sound, reversed, Subject { ..sound, labels: ["north"] }, reversed]
  expect validate(subjects, design) fails InvalidSubject { subject: 1, .. }
}

const measured = Design { ..design, tolerances: [2] }
const basic = Subject { ..sound, labels: ["basic"], measures: [40] }

fn change_at(time: Int) -> Change { Change { time, labels: ["premium"], measures: [50] } }

test "a change needs every label and measure, even at a time that no set could use" {
  time = each(Int.min_value(), 5, 15, Int.max_value())
  (change, reason) = each(
    (Change { ..change_at(time), labels: [] }, Reason.wrong_label_count_in_change(time)),
    (Change { ..change_at(time), labels: ["a", "b"] }, Reason.wrong_label_count_in_change(time)),
    (Change { ..change_at(time), measures: [] }, Reason.wrong_measure_count_in_change(time)),
    (Change { ..change_at(time), measures: [1, 2] }, Reason.wrong_measure_count_in_change(time)),
  )

  validate([basic, Subject { ..basic, changes: [change_at(3), change_at(time)] }], measured)
  subjects = [basic, Subject { ..basic, changes: [change_at(3), change] }]
  either = Design { ..measured, unobserved_events: each(Unobserved.all) }
  expect validate(subjects, either) fails InvalidSubject { subject: 1, reason }
}

test "one subject's changes at the same time have to be identical" {
  other =
    each(Change { ..change_at(7), labels: ["gold"] }, Change { ..change_at(7), measures: [51] })
  repeated = Subject { ..basic, changes: [change_at(7), change_at(9), change_at(7)] }
  validate([repeated, Subject { ..basic, changes: [other] }], measured)

  subjects = [basic, Subject { ..repeated, changes: repeated.changes + [other] }]
  either = Design { ..measured, unobserved_events: each(Unobserved.all) }
  expect validate(subjects, either) fails InvalidSubject {
    subject: 1,
    reason: :conflicting_changes(7),
  }
}

test "the first subject with a problem is named, whether or not it's in a change" {
  bad_change = Subject { ..basic, changes: [Change { time: 3 }] }
  bad_event = Subject { ..basic, events: [15] }
  subjects = each([basic, bad_change, bad_event], [basic, bad_event, bad_change])
  expect validate(subjects, measured) fails InvalidSubject { subject: 1, .. }
  expect validate([Subject { ..bad_change, events: [15] }], measured) fails InvalidSubject {
    subject: 0,
    reason: :unobserved_event(15),
  }
}

fn message(subject: Size, reason: Reason) -> Text { "{InvalidSubject { subject, reason }}" }

test "a refusal says which subject to look at, and what's wrong with it" {
  expect message(7, :unobserved_event(12))
    == "subject 7 has an event at 12, when it wasn't under observation"
  expect message(0, :reversed_period(Period { from: 9, through: -4 }))
    == "subject 0 has a period that ends at -4, before it starts at 9"
  expect message(3, :wrong_label_count)
    == "subject 3 has a different number of labels from the first subject"
  expect message(5, :wrong_measure_count)
    == "subject 5 has a different number of measures from the design's tolerances"
  expect message(1, :wrong_label_count_in_change(500))
    == "subject 1 has a change at 500 with the wrong number of labels"
  expect message(2, :wrong_measure_count_in_change(-3))
    == "subject 2 has a change at -3 with the wrong number of measures"
  expect message(1, :conflicting_changes(40))
    == "subject 1 has two changes at 40 that give different traits"
}
