// Counts what `sample` draws, since no proof says that a draw is fair.

import random
import riskset { Design, Period, Repeats, Subject }
import ./helpers { observed }
import ./studies { changing_study, random_study }

const always = observed(0, 9999)

// The chances assume that the sets are independent, and an analysis that each is a simple random
// sample. Counting single subjects wouldn't notice if neighbors were always drawn together.
test "every choice of controls for two cases is equally likely" {
  // Four candidates are scattered among subjects that have left or that don't match.
  var subjects = List.filled_by(40, position => Subject {
    periods: [Period { from: 0, through: if position % 2 == 0 { 0 } else { 9 } }],
    measures: [position, if position % 10 == 1 { 0 } else { 7 }],
  })

  subjects.extend(List.filled(2, Subject { ..always, events: [5], measures: [20, 0] }))
  (controls_per_case, choices) = each((1, 4), (2, 6), (3, 4))
  design = Design { controls_per_case, tolerances: [20, 6] }

  var times_drawn = Map<List<List<Size>>, Int>()
  for seed in 0..100 * choices * choices {
    times_drawn.increment(riskset.sample(subjects, design, seed).sets.map(set => set.controls))
  }

  // Each pair of choices is expected 100 times, with a standard deviation just under 10.
  expect times_drawn.size == choices * choices
  for _, times in times_drawn { expect 60 <= times <= 140 }
}

test "every part of a huge pool is drawn from equally" {
  set_time_limit(120s)
  case = Subject { ..always, events: List.filled_by(2000, time => time) }
  subjects = List.filled(80_000, always) + [case]
  design = Design { controls_per_case: 10, repeat_events: :include }

  var by_stretch = List.filled(20, 0), by_remainder = List.filled(20, 0)
  for set in riskset.sample(subjects, design, 1).sets {
    for control in set.controls {
      by_stretch[control / 4000] += 1
      by_remainder[control % 20] += 1
    }
  }

  // Each part is expected 1,000 times, with a standard deviation of 31.
  for times in by_stretch + by_remainder { expect 875 <= times <= 1125 }
}

// This uses no formula for the chances, so it would catch one that the model gets wrong too.
fn expect_true_chances(subjects: [Subject], design: Design) {
  rounds = 1000
  var times_chosen = List.filled(subjects.size, 0)
  for seed in 0..rounds {
    for chosen in riskset.sample(subjects, design, seed).chosen {
      times_chosen[chosen.subject] += 1
    }
  }

  chances = riskset.sample(subjects, design, 0).chances
  expect chances.count(chance => 0.0 < chance < 1.0) >= 5
  for position, chance in chances {
    deviation = (F64(rounds) * chance * (1.0 - chance)).sqrt()
    expect (F64(times_chosen[position]) - F64(rounds) * chance).abs() <= 4.0 * deviation
  }
}

test "over many seeds, each subject is chosen as often as its chance says" {
  var rng = random.new(each(0..3))
  (subjects, design) = random_study(edit rng, 60, each(Repeats.all))
  expect_true_chances(subjects, Design { ..design, controls_per_case: 1 })
}

test "over many seeds, each subject that changes is chosen as often as its chance says" {
  var rng = random.new(each(0..3))
  (subjects, design) = changing_study(edit rng, 60, each(Repeats.all))
  expect_true_chances(subjects, Design { ..design, controls_per_case: 1 })
}

// Subjects fail in pairs, so the last two on each site were candidates, but have none themselves.
test "a subject whose event is dropped is chosen as often as its chance says" {
  subjects = List.filled_by(24, position => Subject {
    periods: [Period { from: 0, through: 9 }],
    events: [position / 8],
    labels: ["site {position % 4}"],
  })

  design = Design { controls_per_case: 1, unmatched_events: :drop }
  expect riskset.sample(subjects, design, 1).dropped_events.size == 8
  expect_true_chances(subjects, design)
}

// The pools overlap, and range from a few subjects to dozens, so short and full sets are mixed.
test "with several controls per case, each subject is chosen as often as its chance says" {
  var rng = random.new(1)
  subjects = List.filled_by(90, position => {
    is_case = position < 8
    through = 10 + if is_case { 3 * position } else { rng.below(30) }
    Subject {
      periods: [Period { from: rng.below(10), through }],
      events: if is_case { [through] } else { [] },
      labels: [if position % 30 == 0 { "rare" } else { "common" }],
      measures: [rng.below(20), rng.below(20)],
    }
  })

  design = Design { controls_per_case: each(2, 3, 5, 9), tolerances: [12, 12] }
  expect_true_chances(subjects, design)
}
