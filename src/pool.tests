import random

test "a pool has the slots that are both in a run and at risk" {
  var at_risk = Tally.new(60), rng = random.new(1)
  for slot in [0, 2, 3, 9, 20, 21, 45, 50, 59] { at_risk.add(Size(slot), 1) }

  runs: List<Run> = [Run { from: 2, to: 9 }, Run { from: 10, to: 20 }, Run { from: 21, to: 50 }]
  pool = Pool.new(runs, at_risk)
  expect pool.size == 4
  expect pool.draw(edit rng, 4, at_risk).sorted() == [2, 3, 21, 45]
}
