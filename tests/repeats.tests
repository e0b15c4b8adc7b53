// Checks what each choice of design does with a subject's later events.

import random
import riskset { Design, Period, Repeats, Subject, Unmatched }
import ./helpers {
  controls_of, estimated_ratio, expect_chances, full_sets, observed, one_control, outline,
}
import ./model { with_first_events_only }
import ./studies { random_study }

const every_event = Design { ..one_control, repeat_events: :include }

test "a second failure gets a set and adds to the chances only if the design includes it" {
  subjects = [observed(events: [10, 30]), observed(events: [20]), observed(), observed()]

  firsts = riskset.sample(subjects, one_control, 1)
  expect outline(firsts) == [(10, 0, 3), (20, 1, 2)]
  expect_chances(firsts, [1.0, 1.0, 2.0 / 3.0, 2.0 / 3.0])
  expect firsts.skipped_repeats == 1

  all = riskset.sample(subjects, every_event, 1)
  expect outline(all) == [(10, 0, 3), (20, 1, 2), (30, 0, 2)]
  expect_chances(all, [1.0, 1.0, 5.0 / 6.0, 5.0 / 6.0])
  expect all.skipped_repeats == 0
}

test "the first event is the earliest, and a second listing of it is a repeat" {
  subjects = [observed(events: [30, 10, 10]), observed()]

  firsts = riskset.sample(subjects, one_control, 1)
  expect outline(firsts) == [(10, 0, 1)] and firsts.sets[0].controls == [1]
  expect firsts.skipped_repeats == 2

  all = riskset.sample(subjects, every_event, 1)
  expect outline(all) == [(10, 0, 1), (10, 0, 1), (30, 0, 1)]
}

test "an included repeat gets a set, but its subject isn't a control in between" {
  subjects = [observed(0, 9, [7, 2]), observed(0, 9, [5]), observed(0, 9)]
  design = Design { ..one_control, repeat_events: :include }
  expect controls_of(full_sets(subjects, design)) == [[1, 2], [2], [2]]
}

test "with repeats, an event that's listed twice gets two sets, and gives two chances" {
  subjects = [observed(0, 9, [3, 3]), observed(0, 9), observed(0, 9)]
  drawn = riskset.sample(subjects, Design { ..one_control, repeat_events: :include }, 1)
  expect drawn.sets.map(set => set.time) == [3, 3]
  expect drawn.chances == [1.0, 0.75, 0.75]
}

test "subjects that fail together each have a first event, and aren't each other's controls" {
  subjects = [observed(events: [10]), observed(events: [10]), observed()]
  design = Design { controls_per_case: 2, repeat_events: each(Repeats.all) }
  sample = riskset.sample(subjects, design, 1)
  expect outline(sample) == [(10, 0, 1), (10, 1, 1)]
  expect sample.sets.all(set => set.is_short and set.controls == [2])
  expect sample.skipped_repeats == 0 and sample.subjects_without_chance == 0
}

test "a subject that's a candidate only for a repeat has no chance unless that gets a set" {
  north = observed(labels: ["north"])
  subjects = [
    Subject { ..north, events: [10, 60] },
    north,
    Subject { ..north, labels: ["south"] },
    Subject { ..north, periods: [Period { from: 50, through: 100 }] },
    Subject { ..north, periods: [] },
  ]

  firsts = riskset.sample(subjects, Design { ..one_control, controls_per_case: 2 }, 1)
  expect controls_of(firsts.sets) == [[1]] and firsts.sets[0].is_short
  expect firsts.subjects_without_chance == 3

  all = riskset.sample(subjects, Design { ..every_event, controls_per_case: 2 }, 1)
  expect outline(all) == [(10, 0, 1), (60, 0, 2)]
  expect controls_of(all.sets) == [[1], [1, 3]]
  expect all.sets.map(set => set.is_short) == [true, false]
  expect all.subjects_without_chance == 2
}

test "without events there are no repeats, and nobody has a chance" {
  size = each(0, 3)
  sample = riskset.sample(List.filled(size, observed()), each(one_control, every_event), 1)
  expect sample.skipped_repeats == 0 and sample.subjects_without_chance == size
}

test "skipping repeats is the same as listing only first events" (seed: u32, size: u8) {
  var rng = random.new(seed)
  var (subjects, design) = random_study(edit rng, Size(size), :skip)
  design.unmatched_events = each(Unmatched.all)
  whole_log = riskset.sample(subjects, design, seed)

  // Where there are no repeats, the design's choice makes no difference.
  either = Design { ..design, repeat_events: each(Repeats.all) }
  firsts = riskset.sample(with_first_events_only(subjects), either, seed)
  expect whole_log.sets == firsts.sets
  expect whole_log.chosen == firsts.chosen
  expect whole_log.chances == firsts.chances
  expect whole_log.subjects_without_chance == firsts.subjects_without_chance
  expect whole_log.dropped_events == firsts.dropped_events
}

// The other tests take the rule as given. This one asks whether it gives a sound study.
test "a whole failure log gives the true ratio by default, and overstates it with every event" {
  // Machines in odd positions fail at twice the rate of the rest, and are repaired at once.
  var rng = random.new(1)
  last = 1_000_000
  machines = List.filled_by(20_000, position => {
    var events = List<Int>(), time = 0
    loop {
      time += (-(1.0 - rng.float()).ln() * F64(last / (1 + position % 2))).to_int_clamped(1, last)
      if time >= last { break }
      events.push(time)
    }

    Subject { periods: [Period { from: 0, through: last }], events }
  })

  expect 1.85 < estimated_ratio(riskset.sample(machines, one_control, 1)) < 2.15
  expect estimated_ratio(riskset.sample(machines, every_event, 1)) > 3.0
}
