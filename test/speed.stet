// Checks that studies which should take a second or two don't take minutes.

import random
import riskset { Change, Design, Period, Subject }
import ./timing { is_quick }

// A machine is watched during each of its runs, and one run in five ends in a fault.
fn long_history_is_quick() -> Bool {
  machine = Subject {
    periods: List.filled_by(500_000, run => Period { from: 10 * run, through: 10 * run + 5 }),
    events: List.filled_by(100_000, fault => 50 * fault + 5),
  }

  design = Design { controls_per_case: 5, repeat_events: :include }
  is_quick("a long history", [machine], design, 100_000)
}

// The time should follow the number of periods and events, however they're shared among the
// subjects. Here they're in no order, and periods overlap and leave gaps.
fn histories_of_any_length_are_quick() -> Bool {
  var rng = random.new(1), are_quick = true
  for length in [5, 500, 500_000] {
    subjects = List.filled_by(500_000 / length, _ => {
      periods = List.filled_by(length, _ => {
        from = rng.below(10 * length)
        Period { from, through: from + rng.below(10) }
      })

      Subject { periods, events: List.filled_by(length / 2, _ => periods[rng.below(length)].from) }
    })

    events = subjects.sum(subject => subject.events.size)
    for unobserved_events in riskset.Unobserved.all {
      for repeat_events in riskset.Repeats.all {
        design = Design { controls_per_case: 1, unobserved_events, repeat_events }
        name = "histories of {length} periods, with {unobserved_events} and {repeat_events}"
        set_count = if repeat_events is :include { events } else { subjects.size }
        if not is_quick(name, subjects, design, set_count) { are_quick = false }
      }
    }
  }

  are_quick
}

// Each subject is watched for a few hours of three years, and one in five fails.
fn brief_histories_are_quick() -> Bool {
  var rng = random.new(1)
  subjects = List.filled_by(300_000, position => {
    from = rng.below(26_000)
    through = from + rng.below(5)
    Subject {
      periods: [Period { from, through }],
      events: if position % 5 == 0 { [through] } else { [] },
      measures: List.filled_by(3, _ => rng.below(1000)),
    }
  })

  design = Design { controls_per_case: 5, tolerances: [300, 300, 300] }
  is_quick("brief histories", subjects, design, 60_000)
}

// Subjects that aren't at risk should add little to each case's cost, whatever keeps them out and
// however many measures they match on. Every case here is at a time from 1 to 1,000.
fn absent_subjects_are_quick() -> Bool {
  present = Subject { periods: [Period { from: 0, through: 1000 }] }
  case = Subject { ..present, events: List.filled_by(1000, at => at + 1) }
  (before, after) = (Period { from: -9, through: 0 }, Period { from: 1001, through: 1009 })
  absent = [
    Subject { periods: [before] },
    Subject { periods: [after] },
    Subject { periods: [before, after] },
    Subject { ..present, events: [-1] },
  ]

  var rng = random.new(1), are_quick = true
  for measure_count in [1, 2, 4, 8] {
    subjects = List.filled_by(300_000, position => Subject {
      ..if position < 50 { case } else if position < 100 { present } else { absent[position % 4] },
      measures: List.filled_by(measure_count, _ => rng.below(1000)),
    })

    design = Design {
      controls_per_case: 5,
      tolerances: List.filled(measure_count, 300),
      unobserved_events: :censor,
      repeat_events: :include,
    }

    name = "absent subjects, with {measure_count.with_noun("measure", "measures")}"
    if not is_quick(name, subjects, design, 50_000) { are_quick = false }
  }

  are_quick
}

// Two machines each list 100,000 changes, in no order. They have as many periods, and one has as
// many faults, so the time mustn't depend on pairs of any of those.
fn many_changes_are_quick() -> Bool {
  var rng = random.new(1)
  var changes = List.filled_by(100_000, run => Change {
    time: 10 * run + 3,
    labels: ["site {rng.below(20)}"],
    measures: [rng.below(1000)],
  })

  rng.shuffle(edit changes)
  machine = Subject {
    periods: List.filled_by(100_000, run => Period { from: 10 * run, through: 10 * run + 5 }),
    labels: ["site 0"],
    measures: [0],
    changes,
  }

  faulty = Subject { ..machine, events: List.filled_by(100_000, run => 10 * run + 5) }
  design = Design { controls_per_case: 5, tolerances: [50], repeat_events: :include }
  is_quick("many changes", [machine, faulty], design, 100_000)
}

// Each machine's mileage is read ten times, at one of twenty sites, and one machine in twenty
// fails.
fn changing_fleet_is_quick() -> Bool {
  var rng = random.new(1)
  machines = List.filled_by(200_000, position => {
    speed = 1 + rng.below(100)
    changes = List.filled_by(10, reading => {
      time = 100 * reading + rng.below(100)
      Change { time, labels: ["site {rng.below(20)}"], measures: [speed * time] }
    })

    Subject {
      periods: [Period { from: 0, through: 1000 }],
      events: if position % 20 == 0 { [rng.below(1000)] } else { [] },
      labels: ["site 0"],
      measures: [0],
      changes,
    }
  })

  design = Design { controls_per_case: 5, tolerances: [1000] }
  is_quick("a changing fleet", machines, design, 10_000, limit: 30s)
}

// Everyone fails, and every other subject is alone on its site, so the events to drop are spread
// all through those that get sets.
fn many_dropped_events_are_quick() -> Bool {
  subjects = List.filled_by(500_000, position => Subject {
    periods: [Period { from: 0, through: position }],
    events: [position],
    labels: [if position % 2 == 0 { "shared" } else { "site {position}" }],
  })

  // The last to fail on the shared site is unmatched too.
  design = Design { controls_per_case: 1, unmatched_events: :drop }
  is_quick("many dropped events", subjects, design, 249_999)
}

fn main() -> u8 {
  results = [
    long_history_is_quick(),
    histories_of_any_length_are_quick(),
    brief_histories_are_quick(),
    absent_subjects_are_quick(),
    many_changes_are_quick(),
    changing_fleet_is_quick(),
    many_dropped_events_are_quick(),
  ]
  if results.has(false) { 1 } else { 0 }
}
