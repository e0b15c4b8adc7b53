// The candidates for one case, which are counted and drawn without being listed.

import random { Rng }
import ./lottery
import ./matching { Run }
import ./tally { Tally }

// `ends[i]` is the number of candidates in `runs[..=i]`, and `size` is the number in all.
pub type Pool { pub readonly runs: List<Run>, ends: List<Int>, pub readonly size: Size }

// The candidates are the slots in these runs for which `at_risk` counts 1.
pub fn Pool.new(take runs: List<Run>, at_risk: Tally) -> Pool {
  var ends = List<Int>(), size = 0
  for run in runs {
    size += at_risk.total_between(run.from, run.to)
    ends.push(size)
  }

  Pool { runs, ends, size: Size(size) }
}

// Returns the slots of `count` different candidates. `at_risk` must be as it was for `new`.
pub fn Pool.draw(self, edit rng: Rng, count: Size, at_risk: Tally) -> List<Size> {
  lottery.draw(edit rng, count, @size).map(rank => @candidate(rank, at_risk))
}

// Returns the slot of the candidate that has `rank` others before it.
fn Pool.candidate(self, rank: Int, at_risk: Tally) -> Size {
  at = @ends.partition_point(end => end <= rank)
  at_risk.locate(at_risk.total_before(@runs[at].to) - (@ends[at] - rank))
}
