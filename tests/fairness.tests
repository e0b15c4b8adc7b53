// Counts what `sample` draws, since no proof says that a draw is fair.

import riskset { Design, Period, Subject }
import ./helpers { observed }

const always = observed(0, 9999)

// The chances assume that the sets are independent, and an analysis that each is a simple random
// sample. Counting single subjects wouldn't notice if neighbors were always drawn together.
test "every choice of controls for two cases is equally likely" {
  // Four candidates are scattered among subjects that have left or that don't match.
  var subjects = List.filled_by(40, position => Subject {
    periods: [Period { from: 0, through: if position % 2 == 0 { 0 } else { 9 } }],
    measures: [position, if position % 10 == 1 { 0 } else { 7 }],
  })

  subjects.extend(List.filled(2, Subject { ..always, events: [5], measures: [20, 0] }))
  (controls_per_case, choices) = each((1, 4), (2, 6), (3, 4))
  design = Design { controls_per_case, tolerances: [20, 6] }

  var times_drawn = Map<List<List<Size>>, Int>()
  for seed in 0..100 * choices * choices {
    times_drawn.increment(riskset.sample(subjects, design, seed).sets.map(set => set.controls))
  }

  // Each pair of choices is expected 100 times, with a standard deviation just under 10.
  expect times_drawn.size == choices * choices
  for _, times in times_drawn { expect 60 <= times <= 140 }
}

test "every part of a huge pool is drawn from equally" {
  set_time_limit(120s)
  case = Subject { ..always, events: List.filled_by(2000, time => time) }
  subjects = List.filled(80_000, always) + [case]
  design = Design { controls_per_case: 10, repeat_events: :include }

  var by_stretch = List.filled(20, 0), by_remainder = List.filled(20, 0)
  for set in riskset.sample(subjects, design, 1).sets {
    for control in set.controls {
      by_stretch[control / 4000] += 1
      by_remainder[control % 20] += 1
    }
  }

  // Each part is expected 1,000 times, with a standard deviation of 31.
  for times in by_stretch + by_remainder { expect 875 <= times <= 1125 }
}
