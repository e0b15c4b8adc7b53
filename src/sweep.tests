const earliest = Int.min_value()
const every_slot: List<Run> = [Run { from: 0, to: 3 }]

// Subject 1 stays in slot 1. Subject 0 is at risk from 1 until `leaves`, and goes from slot 2 to
// slot 0 at 5.
fn with_a_mover(leaves: Int) -> Sweep {
  boundaries: List<Boundary> = [
    Boundary { time: 1, subject: 0, step: 1 },
    Boundary { time: 1, subject: 1, step: 1 },
    Boundary { time: leaves, subject: 0, step: -1 },
  ]

  moves: List<Move> = [
    Move { time: earliest, subject: 0, slot: 2 },
    Move { time: earliest, subject: 1, slot: 1 },
    Move { time: 5, subject: 0, slot: 0 },
  ]

  Sweep.new(boundaries, moves, 2)
}

test "a subject is at risk in just the slot of its latest move" {
  var sweep = with_a_mover(leaves: 9)
  sweep.advance_to(4)
  expect sweep.slot_of(0) == 2 and sweep.at_risk.counts == [0, 1, 1]
  sweep.advance_to(5)
  expect sweep.slot_of(0) == 0 and sweep.at_risk.counts == [1, 1, 0]
  sweep.advance_to(9)
  expect sweep.at_risk.counts == [0, 1, 0]
}

test "a subject that has left still moves, and that doesn't put it at risk" {
  var sweep = with_a_mover(leaves: each(3, 5))
  sweep.advance_to(5)
  expect sweep.slot_of(0) == 0 and sweep.at_risk.counts == [0, 1, 0]
}

test "a subject keeps its chance when it moves, and gains none from a slot that it isn't in" {
  var sweep = with_a_mover(leaves: 9)
  for time in [4, 5] {
    sweep.advance_to(time)
    sweep.record_draw(every_slot, 0.5)
  }

  expect sweep.finish() == [0.75, 0.75]
}
