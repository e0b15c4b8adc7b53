// Moves forward through time, and keeps track of who is under observation and event-free, of which
// slot each subject is in, and of each subject's chance of having been drawn so far.

import ./chance { all_are_chances, either, is_chance }
import ./pool { are_flags, is_member }
import ./profile { start_of_time }
import ./rounding { gains_through_other, has_gained }
import ./runs { Run, are_ordered, is_in_a_run }
import ./slot_chances { SlotChances, layer_count }
import ./tally { Tally }
import ./timeline { Boundary, is_chronological, steps_through }

// From `time` until its next move, the subject is in this slot of the index.
pub data Move { time: Int, subject: Size, slot: Size }

pub type Sweep {
  pub readonly boundaries: List<Boundary>,
  // The number of boundaries that have been applied.
  done: Size,
  // Each of these has a slot of its own.
  pub readonly moves: List<Move>,
  // The number of moves that have been applied.
  moved: Size,
  // For each subject, where its latest move so far is in `moves`.
  pub readonly latest: List<Size>,
  // The total of each subject's steps so far.
  open_periods: List<Int>,
  // Counts 1 for each slot that now holds a subject at risk, and 0 for the rest.
  pub readonly at_risk: Tally,
  // A draw gives its chance to whole runs, even to the slots that count 0. So a subject's recent
  // chances are settled at each of its boundaries and moves, and are kept only if it was at risk.
  recent_chances: SlotChances,
  settled_chances: List<F64>,
}
  claim is_chronological(@boundaries) and @done <= @boundaries.size
  claim are_moves_for(@moves, @latest.size) and @latest.size <= @moved <= @moves.size
  claim @open_periods.size == @latest.size and @settled_chances.size == @latest.size
  claim @at_risk.counts.size == @moves.size and @recent_chances.size() == @moves.size
  claim all_are_chances(@settled_chances) and are_flags(@at_risk.counts)
  claim every boundary in @boundaries { boundary.subject < @latest.size }
  claim every open in @open_periods { -@done <= open <= @done }
  claim every subject, open in @open_periods { open == steps_of(@boundaries[..@done], subject) }
  claim every subject, at in @latest { at < @moved and @moves[at].subject == subject }
  claim every at in 0..@moved { at <= @latest[@moves[at].subject] }
  claim every at, move in @moves {
    @at_risk.counts[move.slot]
      == Int(@latest[move.subject] == at and @open_periods[move.subject] > 0)
  }

// The moves begin with one for each subject, which puts it in its first slot.
pub fn Sweep.new(
  take boundaries: List<Boundary>,
  take moves: List<Move>,
  subject_count: Size,
) -> Sweep {
  proved require is_chronological(boundaries) and are_moves_for(moves, subject_count)
  proved require every boundary in boundaries { boundary.subject < subject_count }
  claim result.boundaries == old boundaries and result.moves == old moves
  claim result.latest.size == subject_count
  claim every time: Int { not result.is_past(time) }
  claim every subject in 0..subject_count { identical(result.chance_of(subject), 0.0) }

  slot_count = moves.size
  Sweep {
    boundaries,
    done: 0,
    moves,
    moved: subject_count,
    latest: List.filled_by(subject_count, subject => subject),
    open_periods: List.filled(subject_count, 0),
    at_risk: Tally.new(slot_count),
    recent_chances: SlotChances.new(slot_count),
    settled_chances: List.filled(subject_count, 0.0),
  }
}

// Applies the boundaries and moves up to and including `time`.
pub fn Sweep.advance_to(edit self, time: Int) {
  proved require not @is_past(time)
  claim @boundaries == old @boundaries and @moves == old @moves
  claim not @is_past(time)
  claim every at, move in @moves {
    @at_risk.counts[move.slot]
      == Int(@latest[move.subject] == at and steps_through(@boundaries, move.subject, time) > 0)
  }

  claim every at in @latest { @moves[at].time <= time }
  claim every at, move in @moves { move.time > time or at <= @latest[move.subject] }
  claim @has_the_chances_of(old self)

  while @done < @boundaries.size and @boundaries[@done].time <= time { @apply_boundary() }
  while @moved < @moves.size and @moves[@moved].time <= time { @apply_move() }

  proof all_steps_are_done(@boundaries, @done, time)
}

fn Sweep.apply_boundary(edit self) {
  proved require @done < @boundaries.size
  claim @done == old @done + 1 and @has_the_chances_of(old self)

  @prefetch()
  boundary = @boundaries[@done]
  slot = @slot_of(boundary.subject)
  @settle(boundary.subject)
  @open_periods[boundary.subject] += boundary.step
  @at_risk.add(slot, Int(@open_periods[boundary.subject] > 0) - @at_risk.counts[slot])
  @done += 1
}

fn Sweep.apply_move(edit self) {
  proved require @moved < @moves.size
  claim @moved == old @moved + 1 and @has_the_chances_of(old self)

  move = @moves[@moved]
  vacated = @slot_of(move.subject)
  @settle(move.subject)

  // The chances that the new slot gathered while it was empty belong to nobody.
  _ = @recent_chances.collect(move.slot)
  count = @at_risk.counts[vacated]
  @at_risk.add(vacated, -count)
  @at_risk.add(move.slot, count)
  @latest[move.subject] = @moved
  @moved += 1
}

// Starts to load what the coming boundaries need. Each takes a chain of scattered reads to find its
// slot, and waiting for those would nearly double the time of a large study.
fn Sweep.prefetch(self) {
  if @boundaries.get(@done + 16) is some(later) {
    @latest.prefetch(later.subject)
    @open_periods.prefetch(later.subject)
    @settled_chances.prefetch(later.subject)
  }

  if @boundaries.get(@done + 8) is some(sooner) { @moves.prefetch(@latest[sooner.subject]) }
  if @boundaries.get(@done + 4) is some(next) { @at_risk.counts.prefetch(@slot_of(next.subject)) }
}

// The slot that the subject is in now.
pub fn Sweep.slot_of(self, subject: Size) -> Size {
  require subject < @latest.size

  @moves[@latest[subject]].slot
}

// Records that each subject at risk in these runs has just had this chance of being drawn.
pub fn Sweep.record_draw(edit self, runs: [Run], chance: F64) {
  proved require are_ordered(runs, @at_risk.counts.size) and is_chance(chance)
  claim identical(self, Sweep { ..old self, recent_chances: @recent_chances })
  claim every subject, at in @latest {
    (before, after) = ((old self).chance_of(subject), @chance_of(subject))
    if is_member(runs, @at_risk.counts, @moves[at].slot) {
      has_gained(before, chance, after, layer_count(@at_risk.counts.size) + 1)
    } else {
      identical(after, before)
    }
  }

  spec start = @recent_chances
  for at, run in runs {
    invariant every slot in 0..start.size() {
      if is_in_a_run(runs[..at], slot) {
        has_gained(
          start.chance_of(slot),
          chance,
          @recent_chances.chance_of(slot),
          layer_count(start.size()),
        )
      } else {
        identical(@recent_chances.chance_of(slot), start.chance_of(slot))
      }
    }

    @recent_chances.add(run.from, run.to, chance)
  }

  prove every subject, at in @latest {
    if is_member(runs, @at_risk.counts, @moves[at].slot) {
      has_gained(
        (old self).chance_of(subject),
        chance,
        @chance_of(subject),
        layer_count(@at_risk.counts.size) + 1,
      )
    }
  } by {
    slot = @moves[at].slot
    gains_through_other(
      @settled_chances[subject],
      start.chance_of(slot),
      chance,
      @recent_chances.chance_of(slot),
      layer_count(start.size()),
    )
  }
}

// Returns each subject's chance of having been drawn at least once.
pub fn Sweep.finish(take self) -> List<F64> {
  claim result.size == (old self).latest.size
  claim every subject, chance in result { identical(chance, (old self).chance_of(subject)) }

  for subject in 0..@settled_chances.size {
    // Settling changes nobody's chance, and leaves all of a subject's chance in `settled_chances`.
    invariant @has_the_chances_of(old self)
    invariant every each in 0..subject { identical(@settled_chances[each], @chance_of(each)) }

    @settle(subject)
  }

  @settled_chances
}

fn Sweep.settle(edit self, subject: Size) {
  proved require subject < @latest.size
  claim @has_the_chances_of(old self)
    and identical(@recent_chances.chance_of(@slot_of(subject)), 0.0)
  claim identical(
    @settled_chances,
    (old @settled_chances).with_item_at(subject, @chance_of(subject)),
  )

  slot = @slot_of(subject)
  recent = @recent_chances.collect(slot)
  if @at_risk.counts[slot] == 1 {
    @settled_chances[subject] = either(@settled_chances[subject], recent)
  }
}

// The subject's chance of having been drawn so far.
pub spec fn Sweep.chance_of(self, subject: Int) -> F64 {
  claim is_chance(result)

  settled = @settled_chances.get(subject) else return 0.0
  slot = @moves[@latest[subject]].slot
  if @at_risk.counts[slot] == 1 {
    either(settled, @recent_chances.chance_of(slot))
  } else {
    settled
  }
}

pub spec fn Sweep.has_the_chances_of(self, other: Sweep) -> Bool {
  @latest.size == other.latest.size and every subject in 0..@latest.size {
    identical(@chance_of(subject), other.chance_of(subject))
  }
}

// Whether a boundary or a move that's later than `time` has been applied.
pub spec fn Sweep.is_past(self, time: Int) -> Bool {
  (@done > 0 and @boundaries[@done - 1].time > time)
    or (@moved > 0 and @moves[@moved - 1].time > time)
}

// Whether the moves are in order of time, have different slots, and begin with one for each subject
// at the earliest possible time.
pub spec fn are_moves_for(moves: [Move], subject_count: Int) -> Bool {
  subject_count <= moves.size
    and (every move in moves { move.subject < subject_count and move.slot < moves.size })
    and (every at in 0..subject_count {
      moves[at].subject == at and moves[at].time == start_of_time
    })
    and every i in 0..moves.size {
      every j in 0..i {
        moves[j].time <= moves[i].time and moves[j].slot != moves[i].slot
      }
    }
}

spec fn steps_of(boundaries: [Boundary], subject: Int) -> Int {
  boundaries.sum(boundary => if boundary.subject == subject { boundary.step } else { 0 })
}

proof fn all_steps_are_done(boundaries: [Boundary], done: Int, time: Int) {
  require 0 <= done <= boundaries.size
  require every at, boundary in boundaries { (boundary.time <= time) == (at < done) }
  claim every subject: Int {
    steps_through(boundaries, subject, time) == steps_of(boundaries[..done], subject)
  }
}
