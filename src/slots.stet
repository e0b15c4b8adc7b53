// Gives each of the subjects' profiles a slot in an index, and translates between slots and
// subjects.

part slots_proofs

import ./events { Case }
import ./matching { Index, is_ordering }
import ./pool { Pool, is_member, members_before }
import ./profile { Profile, are_profiles_of, profiles_of }
import ./promises { count_candidates, is_ascending, is_candidate }
import ./rules { is_match, is_usable, traits_at }
import ./study { Design, Subject }
import ./sweep { Move }

pub data Layout { profiles: List<Profile>, index: Index }

pub fn Layout.new(subjects: [Subject], design: Design) -> Layout {
  proved require every subject in subjects { is_usable(subject, subjects[0], design) }
  claim result.is_for(subjects, design)

  profiles = profiles_of(subjects)
  index = Index.new(profiles, design.tolerances)
  Layout { profiles, index }
}

// Returns, for each profile, the move that takes its subject to its slot.
pub fn Layout.moves(self) -> List<Move> {
  proved require is_ordering(@index.order, @profiles.size)
  claim @has_moves(result)

  slot_of = inverse(@index.order)
  List.filled_by(@profiles.size, at => Move {
    time: @profiles[at].since,
    subject: @profiles[at].subject,
    slot: slot_of[at],
  })
}

// Returns the slot of each profile.
fn inverse(order: [Size]) -> List<Size> {
  proved require are_different(order) and every profile in order { profile < order.size }
  claim every slot in result { slot < order.size }
  claim result.size == order.size
    and every slot, profile in order { profile < result.size and result[profile] == slot }

  var slots = List.filled(order.size, Size(0))
  for slot, profile in order { slots[profile] = slot }

  slots
}

// Returns the subjects in these slots, in order of position.
pub fn Layout.subjects_in(self, slots: [Size]) -> List<Size> {
  proved require every slot in slots {
    slot < @index.order.size and @index.order[slot] < @profiles.size
  }

  proved require every i in 0..slots.size {
    every j in 0..i {
      @profiles[@index.order[slots[j]]].subject != @profiles[@index.order[slots[i]]].subject
    }
  }

  claim result.size == slots.size and is_ascending(result)
  claim every subject in result {
    any slot in slots { @profiles[@index.order[slot]].subject == subject }
  }

  slots.map(slot => @profiles[@index.order[slot]].subject).sorted()
}

// The claims above are written in these terms.

// Whether each profile of these subjects has one slot, and slots are near just if theirs match.
pub spec fn Layout.is_for(self, subjects: [Subject], design: Design) -> Bool {
  are_profiles_of(@profiles, subjects)
    and is_ordering(@index.order, @profiles.size)
    and (every profile in @index.order { profile < @profiles.size })
    and every a in 0..@profiles.size {
      every b in 0..@profiles.size {
        @index.are_near(a, b) == is_match(
          @profiles[@index.order[a]].traits,
          @profiles[@index.order[b]].traits,
          design.tolerances,
        )
      }
    }
}

// Whether there's a move for each profile, which takes its subject to its slot when it begins.
pub spec fn Layout.has_moves(self, moves: [Move]) -> Bool {
  moves.size == @profiles.size
    and (every at, move in moves {
      move.time == @profiles[at].since
        and move.subject == @profiles[at].subject
        and move.slot < @index.order.size
        and @index.order[move.slot] == at
    })
    and every slot, at in @index.order { at < moves.size and moves[at].slot == slot }
}
