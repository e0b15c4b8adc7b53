// Checks which problem `sample` names. src/study.tests has each kind of refusal, and its words.

import riskset { InvalidSubject, Period }
import ./helpers { observed, one_control }

test "a subject's labels are checked before its periods, and those before its events" {
  var subjects = [observed(), observed(events: [50, 150, 0])]
  expect riskset.sample(subjects, one_control, 1) fails InvalidSubject {
    subject: 1,
    reason: :unobserved_event(150),
  }

  reversed = Period { from: 9, through: 8 }
  subjects[1].periods.push(reversed)
  expect riskset.sample(subjects, one_control, 1) fails InvalidSubject {
    subject: 1,
    reason: :reversed_period(reversed),
  }

  subjects[1].labels.push("north")
  expect riskset.sample(subjects, one_control, 1) fails InvalidSubject {
    subject: 1,
    reason: :wrong_label_count,
  }
}
