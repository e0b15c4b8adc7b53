// The candidates for one case, which are counted and drawn without being listed.

import random { Rng }
import ./lottery
import ./runs { Run, are_ordered, is_in_a_run }
import ./tally { Tally }

// `ends[i]` is the number of candidates in `runs[..=i]`, and `size` is the number in all.
pub type Pool { pub readonly runs: List<Run>, ends: List<Int>, pub readonly size: Size }

// The candidates are the slots in these runs for which `at_risk` counts 1.
pub fn Pool.new(take runs: List<Run>, at_risk: Tally) -> Pool {
  proved require are_ordered(runs, at_risk.counts.size) and are_flags(at_risk.counts)
  claim result.runs == old runs and result.is_for(at_risk.counts)
  claim result.size == members_before(result.runs, at_risk.counts, at_risk.counts.size)

  var ends = List<Int>(), size = 0
  for at, run in runs {
    proof gap_has_no_members(runs, at_risk.counts, at, run.from)
    proof members_in_run(runs, at_risk.counts, at, run.from)

    size += at_risk.total_between(run.from, run.to)
    ends.push(size)
  }

  proof gap_has_no_members(runs, at_risk.counts, runs.size, at_risk.counts.size)
  Pool { runs, ends, size: Size(size) }
}

// Returns the slots of `count` different candidates.
pub fn Pool.draw(self, edit rng: Rng, count: Size, at_risk: Tally) -> List<Size> {
  proved require @is_for(at_risk.counts) and count <= @size
  claim result.size == count
  claim every slot in result { is_member(@runs, at_risk.counts, slot) }
  claim every i in 0..count {
    every j in 0..i { result[i] != result[j] }
  }

  lottery.draw(edit rng, count, @size).map(rank => @candidate(rank, at_risk))
}

// Returns the slot of the candidate that has `rank` others before it.
fn Pool.candidate(self, rank: Int, at_risk: Tally) -> Size {
  proved require @is_for(at_risk.counts) and 0 <= rank < @size
  claim is_member(@runs, at_risk.counts, result)
  claim members_before(@runs, at_risk.counts, result) == rank

  at = @ends.partition_point(end => end <= rank)
  proof gap_has_no_members(@runs, at_risk.counts, at, @runs[at].from)
  proof members_in_run(@runs, at_risk.counts, at, @runs[at].from)
  slot = at_risk.locate(at_risk.total_before(@runs[at].to) - (@ends[at] - rank))
  proof members_in_run(@runs, at_risk.counts, at, slot)
  slot
}

// The claims above are written in these terms.

pub spec fn are_flags(counts: [Int]) -> Bool {
  every count in counts { count == 0 or count == 1 }
}

pub spec fn is_member(runs: [Run], flags: [Int], slot: Int) -> Bool {
  0 <= slot < flags.size and flags[slot] == 1 and is_in_a_run(runs, slot)
}

pub spec fn members_before(runs: [Run], flags: [Int], to: Int) -> Int {
  range_list(0, to).count(slot => is_member(runs, flags, slot))
}

// Whether the pool was counted from these flags.
pub spec fn Pool.is_for(self, flags: [Int]) -> Bool {
  are_ordered(@runs, flags.size)
    and are_flags(flags)
    and @ends.size == @runs.size
    and @size == (@ends.last() else 0)
    and every i, end in @ends { end == members_before(@runs, flags, @runs[i].to) }
}

// Where the slots that lie between `runs[at]` and the run before it begin.
spec fn start_of_gap(runs: [Run], at: Int) -> Int { runs.get(at - 1)?.to else 0 }

proof fn gap_has_no_members(runs: [Run], flags: [Int], at: Int, to: Int) {
  require are_ordered(runs, flags.size), 0 <= at <= runs.size
  require start_of_gap(runs, at) <= to, at == runs.size or to <= runs[at].from
  claim members_before(runs, flags, to) == members_before(runs, flags, start_of_gap(runs, at))
  decreases to

  if to > start_of_gap(runs, at) { gap_has_no_members(runs, flags, at, to - 1) }
}

proof fn members_in_run(runs: [Run], flags: [Int], at: Int, from: Int) {
  require are_ordered(runs, flags.size), are_flags(flags), 0 <= at < runs.size
  require runs[at].from <= from <= runs[at].to
  claim members_before(runs, flags, runs[at].to)
    == members_before(runs, flags, from) + flags[from..runs[at].to].sum()
  decreases runs[at].to - from

  if from < runs[at].to { members_in_run(runs, flags, at, from + 1) }
}
