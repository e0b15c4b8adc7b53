// Turns the subjects' histories into the two lists that a sweep through time follows.

import ./study { Subject }

// An observed event, which needs controls.
pub data Case { time: Int, subject: Size }

// At `time`, the subject in `slot` begins (a step of 1) or has ended (-1) a stretch at risk. Since
// periods may overlap, it's at risk whenever its steps so far add up to more than 0.
pub data Change { time: Int, slot: Size, step: Int }

// Returns the cases in order of time, and then of subject.
pub fn cases(subjects: [Subject]) -> List<Case> {
  var all = List<Case>()
  for position, subject in subjects {
    for time in subject.events {
      if subject.is_observed_at(time) { all.push(Case { time, subject: position }) }
    }
  }

  all.sort_by_int(case => case.time)
  all
}

// Returns the changes in order of time. `order` has the subject in each slot.
pub fn changes(subjects: [Subject], order: [Size]) -> List<Change> {
  var all = List<Change>()
  for slot, position in order { add_changes(edit all, subjects[position], slot) }
  all.sort_by_int(change => change.time)
  all
}

fn add_changes(edit all: List<Change>, subject: Subject, slot: Size) {
  first_event = subject.events.min()
  for period in subject.periods {
    var through = period.through
    if first_event is some(event) {
      if event <= period.from { continue }
      through = min(through, event - 1)
    }

    all.push(Change { time: period.from, slot, step: 1 })

    // A period that lasts through the latest possible time never ends.
    if through < Int.max_value() { all.push(Change { time: through + 1, slot, step: -1 }) }
  }
}
