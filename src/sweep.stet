// Moves forward through time, and keeps track of who is under observation and event-free.

import ./tally { Tally }
import ./timeline { Change }

pub type Sweep {
  changes: List<Change>,
  // The number of changes that have been applied.
  done: Size,
  // The total of each slot's steps so far.
  open_periods: List<Int>,
  // Counts 1 for each slot that's at risk, and 0 for the rest.
  pub readonly at_risk: Tally,
}

// The changes have to be in order of time.
pub fn Sweep.new(take changes: List<Change>, slot_count: Size) -> Sweep {
  Sweep {
    changes,
    done: 0,
    open_periods: List.filled(slot_count, 0),
    at_risk: Tally.new(slot_count),
  }
}

// Applies the changes up to and including `time`, which must never go backward.
pub fn Sweep.advance_to(edit self, time: Int) {
  while @done < @changes.size and @changes[@done].time <= time {
    change = @changes[@done]
    @open_periods[change.slot] += change.step
    difference = Int(@open_periods[change.slot] > 0) - @at_risk.counts[change.slot]
    @at_risk.add(change.slot, difference)
    @done += 1
  }
}
