import random { Rng }
import ./profile { profiles_of }
import ./study { Subject }

fn subject_with(take labels: List<Text>, take measures: List<Int>) -> Subject {
  Subject { periods: [], labels, measures }
}

// None of these subjects has changes, so each has one profile, at its own position.
fn index_of(subjects: [Subject], tolerances: [Tolerance]) -> Index {
  Index.new(profiles_of(subjects), tolerances)
}

fn all_at_risk(size: Size) -> Tally {
  var at_risk = Tally.new(size)
  for slot in 0..size { at_risk.add(slot, 1) }

  at_risk
}

// Returns the subjects that the index says match this one, in order.
fn Index.matches_of(self, subject: Size) -> List<Size> {
  slot = @order.find(subject) else panic("every subject has a slot")
  @matches(slot, all_at_risk(@order.size)).flat_map(run => @order[run.from..run.to].list()).sorted()
}

test "labels have to be the same, each in its own place" {
  subjects = [
    subject_with(["a", "bc"], []),
    subject_with(["ab", "c"], []),
    subject_with(["bc", "a"], []),
    subject_with(["a", "bc"], []),
  ]

  expect index_of(subjects, []).matches_of(0) == [0, 3]
}

test "a measure can differ by its whole tolerance, and no more" {
  index = index_of([37, 38, 40, 42, 43].map(age => subject_with([], [age])), [2])
  expect index.matches_of(2) == [1, 2, 3]
}

test "measures and tolerances can be as large as an Int" {
  subjects = [Int.min_value(), -1, 0, Int.max_value()].map(n => subject_with([], [n]))
  index = index_of(subjects, [Int.max_value()])
  expect index.matches_of(0) == [0, 1]
  expect index.matches_of(3) == [2, 3]
}

test "tied measures can be at either end of an Int" {
  (usual, rare) = each((Int.min_value(), Int.max_value()), (Int.max_value(), Int.min_value()))
  subjects = List.filled_by(99, i => subject_with([], [if i < 2 { rare } else { usual }, 0]))
  index = index_of(subjects, [Int.max_value(), 0])
  expect index.matches_of(0) == [0, 1] and index.matches_of(2).size == 97
}

test "it finds the same matches as comparing every pair" (seed: u32, size: u8) {
  var rng = random.new(seed)
  tolerances = List.filled_by(rng.below(4), _ => Tolerance(rng.below(6)))
  subjects = List.filled_by(Int(size), _ => {
    subject_with(["{rng.below(2)}"], tolerances.map(_ => rng.between(-8, 8)))
  })

  index = index_of(subjects, tolerances)
  for position, case in subjects {
    var expected = List<Size>()
    for other, subject in subjects {
      is_close = every axis, tolerance in tolerances {
        (subject.measures[axis] - case.measures[axis]).abs() <= tolerance
      }

      if is_close and subject.labels == case.labels { expected.push(other) }
    }

    expect index.matches_of(position) == expected
  }
}

test "leaving out those that aren't at risk loses no match that is" (seed: u32) {
  var rng = random.new(seed), at_risk = Tally.new(600)
  subjects = List.filled_by(600, _ => subject_with([], List.filled_by(3, _ => rng.below(20))))
  index = index_of(subjects, [6, 6, 6])
  one_in = each(2, 20, 200)
  for slot in 0..600 { at_risk.add(slot, Int(rng.below(one_in) == 0)) }

  case = Size(rng.below(600))
  found = index.matches(case, at_risk)
  center = subjects[index.order[case]].measures
  for slot, subject in index.order {
    if at_risk.counts[slot] == 0 { continue }
    is_close = every axis, measure in subjects[subject].measures {
      (measure - center[axis]).abs() <= 6
    }

    expect found.any(run => run.from <= slot < run.to) == is_close
  }
}

test "matches on labels alone, or on one measure, are a single run" {
  var rng = random.new(1)
  by_label = index_of(List.filled_by(500, _ => subject_with(["{rng.below(9)}"], [])), [])
  by_measure = index_of(List.filled_by(500, _ => subject_with([], [rng.below(99)])), [7])
  at_risk = all_at_risk(500)
  for slot in 0..500 {
    expect by_label.matches(slot, at_risk).size == 1 and by_measure.matches(slot, at_risk).size == 1
  }
}

// Each measure has a usual value, which may be its lowest or in the middle, and a few of the
// subjects differ from it. They're in no order.
fn tied_subjects(edit rng: Rng, measure_count: Size) -> List<Subject> {
  one_in = (1 + rng.below(3)) * measure_count
  (lowest, highest) = (-rng.below(2) * rng.below(4), 1 + rng.below(3))
  List.filled_by(4000, _ => {
    subject_with([], List.filled_by(measure_count, _ => {
      if rng.below(one_in) == 0 { rng.between(lowest, highest) } else { 0 }
    }))
  })
}

fn nodes_searched(node: Node, center: [Int], tolerances: [Tolerance]) -> Int {
  if overlap(node.extents, center, tolerances) is not :partial { return 1 }
  children = node.children else return 1
  1
    + nodes_searched(children.left, center, tolerances)
    + nodes_searched(children.right, center, tolerances)
}

// Returns how many nodes it takes to match all of the cases. Unlike a time, that's the same on any
// machine, and shows a slow search in a small study.
fn work_to_match(cases: [Subject], subjects: [Subject], tolerances: [Tolerance]) -> Int {
  index = index_of(subjects, tolerances)
  cases.sum(case => {
    position = subjects.find(case) else panic("every case is a subject")
    slot = index.order.find(position) else panic("every subject has a slot")
    nodes_searched(index.root, index.columns.map(column => column[slot]), index.tolerances)
  })
}

fn expect_no_need_to_sort(seed: Int, measure_count: Size) {
  var rng = random.new(seed)
  subjects = tied_subjects(edit rng, measure_count)
  tolerances = List.filled(measure_count, Tolerance(rng.below(2)))
  cases = subjects[..50]
  sorted = subjects.sorted_by(subject => subject.measures)
  expect work_to_match(cases, subjects, tolerances) <= 2 * work_to_match(cases, sorted, tolerances)
}

test "however many subjects share their measures, sorting them first saves little work" (
  seed: u32,
) {
  expect_no_need_to_sort(seed, 2 + seed % 12)
}

test "sorting first saves little work even with scores of measures" {
  expect_no_need_to_sort(each(0..6), each(80, 120))
}

// No order of the subjects helps here, since the first measure is spread out.
test "exact measures take little more work than the same traits as labels" (seed: u32) {
  var rng = random.new(seed)
  measure_count = 2 + rng.below(9)
  var measured = tied_subjects(edit rng, measure_count)
  labeled = measured.map(subject => {
    subject_with(subject.measures.map(measure => "{measure}"), [rng.below(1000)])
  })

  for position, edit subject in measured {
    subject.measures.insert(0, labeled[position].measures[0])
  }

  tolerances = [Tolerance(100)] + List.filled(measure_count, Tolerance(0))
  expect work_to_match(measured[..50], measured, tolerances)
    <= 2 * work_to_match(labeled[..50], labeled, [100])
}
