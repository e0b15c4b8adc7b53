// Checks that matching a million subjects on measures that most of them share takes seconds.

import random { Rng }
import riskset { Design, Period, Sample, Subject, Tolerance }
import ./timing { is_quick, sample_within }

// Each kind of measure but an age is 0 for most subjects.
table Measure | tolerance: Tolerance {
  count       | 1
  amount      | 100
  flag        | 0
  age         | 10
}

fn Measure.draw(self, edit rng: Rng) -> Int {
  match self {
    :count => {
      var repairs = 0
      while rng.below(10) == 0 { repairs += 1 }
      repairs
    }
    :amount => if rng.below(20) == 0 { 1 + rng.below(1000) } else { 0 }
    :flag => Int(rng.below(20) == 0)
    :age => rng.below(100)
  }
}

// Returns a million subjects in no order, of which 50,000 fail, and a design that matches them.
fn tied_study(measures: [Measure], is_staggered: Bool = false) -> (List<Subject>, Design) {
  var rng = random.new(1)
  subjects = List.filled_by(1_000_000, position => {
    from = if is_staggered { rng.below(3000) } else { 0 }
    Subject {
      periods: [Period { from, through: from + 1000 }],
      events: if position % 20 == 0 { [from + rng.below(1000)] } else { [] },
      measures: measures.map(measure => measure.draw(edit rng)),
    }
  })

  (subjects, Design { controls_per_case: 5, tolerances: measures.map(each => each.tolerance) })
}

// Cases with the same time and measures have as many candidates, so their positions don't matter.
fn candidates_by_event(sample: Sample) -> List<(Int, List<Int>, Size)> {
  sample.sets.map(set => (set.time, set.measures, set.candidates)).sorted()
}

fn counts_need_no_sorting() -> Bool {
  var (subjects, design) = tied_study(List.filled(6, Measure.count))
  unsorted = sample_within(20s, "six counts", subjects, design) else return false
  subjects.sort_with((a, b) => a.measures < b.measures)
  sorted = sample_within(20s, "six counts, sorted", subjects, design) else return false
  unsorted.sets.size == 50_000 and candidates_by_event(unsorted) == candidates_by_event(sorted)
}

fn flags_need_not_be_labels() -> Bool {
  var (subjects, design) = tied_study(List.filled(6, Measure.flag))
  measured = sample_within(20s, "six flags", subjects, design) else return false
  for edit subject in subjects {
    subject.labels = subject.measures.map(flag => "{flag}")
    subject.measures.clear()
  }

  design.tolerances.clear()
  labeled = sample_within(20s, "six flags, as labels", subjects, design) else return false
  measured.sets.size == 50_000
    and measured.sets.map(set => set.candidates) == labeled.sets.map(set => set.candidates)
}

fn ties_are_quick(name: Str, measures: [Measure], is_staggered: Bool = false) -> Bool {
  (subjects, design) = tied_study(measures, is_staggered)
  is_quick(name, subjects, design, 50_000, limit: 20s)
}

fn main() -> u8 {
  results = [
    counts_need_no_sorting(),
    flags_need_not_be_labels(),
    ties_are_quick("eight counts", List.filled(8, Measure.count)),
    ties_are_quick("six amounts", List.filled(6, Measure.amount)),
    ties_are_quick("six flags, staggered", List.filled(6, Measure.flag), is_staggered: true),
    ties_are_quick("ten flags", List.filled(10, Measure.flag)),
    ties_are_quick("sixteen amounts", List.filled(16, Measure.amount)),
    ties_are_quick("an age and eight amounts", [Measure.age] + List.filled(8, Measure.amount)),
  ]
  if results.has(false) { 1 } else { 0 }
}
