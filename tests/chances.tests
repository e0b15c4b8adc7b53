// Checks the chances and weights that a sample reports. fairness.tests checks that they're true.

import random
import riskset { Chosen, Design, Repeats, Subject }
import ./helpers { observed, one_control }
import ./studies { random_study }

test "a subject's chance grows with each draw that it's a candidate for" {
  // The first draw is one of 4, and the second is one of 2.
  subjects = [
    observed(0, 9, [2]),
    observed(0, 9, [6]),
    observed(0, 9),
    observed(0, 3),
    observed(0, 3),
    observed(5, 9),
    observed(3, 5),
  ]

  drawn = riskset.sample(subjects, one_control, each(0..5))
  expect drawn.chances == [1.0, 1.0, 0.625, 0.25, 0.25, 0.5, 0.0]
}

// README.md warns of this: the weights say that a half failed, where a tenth did.
test "the weights stand only for the subjects with a chance" {
  subjects = List.filled_by(10, position => Subject {
    ..observed(1, 100, if position == 0 { [10] } else { [] }),
    labels: [if position < 2 { "north" } else { "south" }],
  })

  drawn = riskset.sample(subjects, one_control, 1)
  expect drawn.chosen == [Chosen { subject: 0, weight: 1.0 }, Chosen { subject: 1, weight: 1.0 }]
  expect drawn.subjects_without_chance == 8
}

test "a history is listed once, however many sets it's in" {
  subjects = [observed(0, 9), observed(0, 9, [4]), observed(7, 9), observed(0, 9, [2, 3])]
  drawn =
    riskset.sample(subjects, Design { controls_per_case: 2, repeat_events: each(Repeats.all) }, 1)
  expect drawn.chosen.map(chosen => chosen.subject) == [0, 1, 3]
  expect drawn.chosen.all(chosen => chosen.weight == 1.0)
}

test "reordering the subjects doesn't change anyone's chance" (seed: u32, size: u8) {
  var rng = random.new(seed)
  (subjects, design) = random_study(edit rng, Size(size), each(Repeats.all))
  var order = List.filled_by(subjects.size, position => position)
  rng.shuffle(edit order)

  chances = riskset.sample(subjects, design, 1).chances
  for at, chance in riskset.sample(order.map(position => subjects[position]), design, 2).chances {
    expect chance.is_near(chances[order[at]], 1e-12)
  }
}
