// Moves forward through time, and keeps track of who is under observation and event-free, and of
// each subject's chance of having been drawn so far.

import ./matching { Run }
import ./odds { Odds, either }
import ./tally { Tally }
import ./timeline { Change }

pub type Sweep {
  changes: List<Change>,
  // The number of changes that have been applied.
  done: Size,
  // The total of each slot's steps so far.
  open_periods: List<Int>,
  // Counts 1 for each slot that's at risk, and 0 for the rest.
  pub readonly at_risk: Tally,
  // A draw gives its chance to whole runs, even to the slots that aren't at risk. So a slot's
  // recent odds are settled before each change to it, and are kept only if it was at risk.
  recent_odds: Odds,
  settled_chances: List<F64>,
}

// The changes have to be in order of time.
pub fn Sweep.new(take changes: List<Change>, slot_count: Size) -> Sweep {
  Sweep {
    changes,
    done: 0,
    open_periods: List.filled(slot_count, 0),
    at_risk: Tally.new(slot_count),
    recent_odds: Odds.new(slot_count),
    settled_chances: List.filled(slot_count, 0.0),
  }
}

// Applies the changes up to and including `time`, which must never go backward.
pub fn Sweep.advance_to(edit self, time: Int) {
  while @done < @changes.size and @changes[@done].time <= time {
    change = @changes[@done]
    @settle(change.slot)
    @open_periods[change.slot] += change.step
    difference = Int(@open_periods[change.slot] > 0) - @at_risk.counts[change.slot]
    @at_risk.add(change.slot, difference)
    @done += 1
  }
}

// Records that each slot in these runs that's at risk has just had this chance of being drawn.
pub fn Sweep.record_draw(edit self, runs: [Run], chance: F64) {
  for run in runs { @recent_odds.add(run.from, run.to, chance) }
}

// Returns each slot's chance of having been drawn at least once.
pub fn Sweep.finish(take self) -> List<F64> {
  for slot in 0..@settled_chances.size { @settle(slot) }
  @settled_chances
}

fn Sweep.settle(edit self, slot: Size) {
  recent = @recent_odds.collect(slot)
  if @at_risk.counts[slot] == 1 {
    @settled_chances[slot] = either(@settled_chances[slot], recent)
  }
}
