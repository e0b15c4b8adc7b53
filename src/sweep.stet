// Moves forward through time, and keeps track of who is under observation and event-free, and of
// each subject's chance of having been drawn so far.

import ./chance { all_are_chances, either, gains_through_other, has_gained, is_chance }
import ./matching { Run, are_ordered, covers }
import ./odds { Odds, levels, levels_are_few }
import ./pool { is_member }
import ./tally { Tally }
import ./timeline { Boundary, is_chronological, steps_through }

pub type Sweep {
  pub readonly boundaries: List<Boundary>,
  // The number of boundaries that have been applied.
  done: Size,
  // The total of each slot's steps so far.
  open_periods: List<Int>,
  // Counts 1 for each slot that's at risk, and 0 for the rest.
  pub readonly at_risk: Tally,
  // A draw gives its chance to whole runs, even to the slots that aren't at risk. So a slot's
  // recent odds are settled at each of its boundaries, and are kept only if it was at risk.
  recent_odds: Odds,
  settled_chances: List<F64>,
}
  claim is_chronological(@boundaries) and @done <= @boundaries.size
  claim @at_risk.counts.size == @open_periods.size
  claim @recent_odds.size() == @open_periods.size and @settled_chances.size == @open_periods.size
  claim all_are_chances(@settled_chances)
  claim every boundary in @boundaries { boundary.slot < @open_periods.size }
  claim every open in @open_periods { -@done <= open <= @done }
  claim every slot, open in @open_periods {
    open == steps_of(@boundaries[..@done], slot) and @at_risk.counts[slot] == Int(open > 0)
  }

pub fn Sweep.new(take boundaries: List<Boundary>, slot_count: Size) -> Sweep {
  proved require is_chronological(boundaries)
    and every boundary in boundaries { boundary.slot < slot_count }
  claim result.boundaries == old boundaries and result.at_risk.counts.size == slot_count
  claim every time: Int { not result.is_past(time) }
  claim every slot in 0..slot_count { identical(result.chance_of(slot), 0.0) }

  Sweep {
    boundaries,
    done: 0,
    open_periods: List.filled(slot_count, 0),
    at_risk: Tally.new(slot_count),
    recent_odds: Odds.new(slot_count),
    settled_chances: List.filled(slot_count, 0.0),
  }
}

// Applies the boundaries up to and including `time`.
pub fn Sweep.advance_to(edit self, time: Int) {
  proved require not @is_past(time)
  claim @boundaries == old @boundaries and @at_risk.counts.size == old @at_risk.counts.size
  claim not @is_past(time)
  claim every slot, count in @at_risk.counts {
    count == Int(steps_through(@boundaries, slot, time) > 0)
  }

  claim @has_the_chances_of(old self)

  while @done < @boundaries.size and @boundaries[@done].time <= time {
    boundary = @boundaries[@done]
    @settle(boundary.slot)
    @open_periods[boundary.slot] += boundary.step
    difference = Int(@open_periods[boundary.slot] > 0) - @at_risk.counts[boundary.slot]
    @at_risk.add(boundary.slot, difference)
    @done += 1
  }

  proof all_steps_are_done(@boundaries, @done, time)
}

// Records that each slot in these runs that's at risk has just had this chance of being drawn.
pub fn Sweep.record_draw(edit self, runs: [Run], chance: F64) {
  proved require are_ordered(runs, @at_risk.counts.size) and is_chance(chance)
  claim identical(self, Sweep { ..old self, recent_odds: @recent_odds })
  claim every slot in 0..@at_risk.counts.size {
    (before, after) = ((old self).chance_of(slot), @chance_of(slot))
    if is_member(runs, @at_risk.counts, slot) {
      has_gained(before, chance, after, levels(@at_risk.counts.size) + 1)
    } else {
      identical(after, before)
    }
  }

  spec start = @recent_odds
  for at, run in runs {
    invariant every slot in 0..start.size() {
      if covers(runs[..at], slot) {
        has_gained(
          start.chance_of(slot),
          chance,
          @recent_odds.chance_of(slot),
          levels(start.size()),
        )
      } else {
        identical(@recent_odds.chance_of(slot), start.chance_of(slot))
      }
    }

    @recent_odds.add(run.from, run.to, chance)
  }

  prove every slot in 0..start.size() {
    if is_member(runs, @at_risk.counts, slot) {
      has_gained(
        (old self).chance_of(slot),
        chance,
        @chance_of(slot),
        levels(@at_risk.counts.size) + 1,
      )
    }
  } by {
    gains_through_other(
      @settled_chances[slot],
      start.chance_of(slot),
      chance,
      @recent_odds.chance_of(slot),
      levels(start.size()),
    )
  }
}

// Returns each slot's chance of having been drawn at least once.
pub fn Sweep.finish(take self) -> List<F64> {
  claim result.size == (old self).at_risk.counts.size
  claim every slot, chance in result { identical(chance, (old self).chance_of(slot)) }

  for slot in 0..@settled_chances.size {
    // Settling changes nobody's chance, and leaves all of a slot's chance in `settled_chances`.
    invariant @has_the_chances_of(old self)
    invariant every each in 0..slot { identical(@settled_chances[each], @chance_of(each)) }

    @settle(slot)
  }

  @settled_chances
}

fn Sweep.settle(edit self, slot: Size) {
  proved require slot < @at_risk.counts.size
  claim @has_the_chances_of(old self) and identical(@recent_odds.chance_of(slot), 0.0)
  claim identical(@settled_chances, (old @settled_chances).with_item_at(slot, @chance_of(slot)))

  recent = @recent_odds.collect(slot)
  if @at_risk.counts[slot] == 1 {
    @settled_chances[slot] = either(@settled_chances[slot], recent)
  }
}

// The slot's chance of having been drawn so far.
pub spec fn Sweep.chance_of(self, slot: Int) -> F64 {
  claim is_chance(result)

  settled = @settled_chances.get(slot) else return 0.0
  if @at_risk.counts[slot] == 1 { either(settled, @recent_odds.chance_of(slot)) } else { settled }
}

pub spec fn Sweep.has_the_chances_of(self, other: Sweep) -> Bool {
  @at_risk.counts.size == other.at_risk.counts.size
    and every slot in 0..@at_risk.counts.size { identical(@chance_of(slot), other.chance_of(slot)) }
}

// Whether a boundary that's later than `time` has been applied.
pub spec fn Sweep.is_past(self, time: Int) -> Bool {
  @done > 0 and @boundaries[@done - 1].time > time
}

spec fn steps_of(boundaries: [Boundary], slot: Int) -> Int {
  boundaries.sum(boundary => if boundary.slot == slot { boundary.step } else { 0 })
}

proof fn all_steps_are_done(boundaries: [Boundary], done: Int, time: Int) {
  require 0 <= done <= boundaries.size
  require every at, boundary in boundaries { (boundary.time <= time) == (at < done) }
  claim every slot: Int {
    steps_through(boundaries, slot, time) == steps_of(boundaries[..done], slot)
  }
}
