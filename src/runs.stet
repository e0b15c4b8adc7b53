// Describes a set of slots as a list of the stretches that it fills.

// The slots `from..to`.
pub data Run { from: Size, to: Size }

pub fn Run.size(self) -> Int { @to - @from }

// Adds a run that begins no earlier than the last one ends, and joins the two if they touch.
pub fn add_run(edit runs: List<Run>, run: Run) {
  proved require are_ordered(runs, run.from) and run.from <= run.to
  claim are_ordered(runs, run.to)
  claim every slot: Int {
    is_in_a_run(runs, slot) == (is_in_a_run(old runs, slot) or run.from <= slot < run.to)
  }

  if edit runs.last() is some(last) and last.to == run.from {
    last.to = run.to
  } else {
    runs.push(run)
  }
}

// The claims above are written in these terms.

pub spec fn is_in_a_run(runs: [Run], slot: Int) -> Bool {
  any run in runs { run.from <= slot < run.to }
}

// Whether the runs are in order, don't overlap, and end by `limit`.
pub spec fn are_ordered(runs: [Run], limit: Int) -> Bool {
  (every run in runs { run.from <= run.to <= limit }) and every i in 0..runs.size {
    every j in 0..i { runs[j].to <= runs[i].from }
  }
}
