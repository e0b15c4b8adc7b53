// Translates between subjects and the slots of the index that their profiles are in.

part slots_proofs

import ./events { Case }
import ./matching { is_ordering }
import ./pool { Pool, is_member, members_before }
import ./profile { Profile, are_profiles_of }
import ./promises { count_candidates, is_ascending, is_candidate }
import ./rules { is_usable, traits_at }
import ./study { Design, Subject }
import ./sweep { Move }

// Returns, for each profile, the move that takes its subject to its slot.
pub fn moves_of(profiles: [Profile], slot_of: [Size]) -> List<Move> {
  proved require slot_of.size == profiles.size
  claim result.size == profiles.size and every at, move in result {
    move.time == profiles[at].since
      and move.subject == profiles[at].subject
      and move.slot == slot_of[at]
  }

  List.filled_by(profiles.size, at => Move {
    time: profiles[at].since,
    subject: profiles[at].subject,
    slot: slot_of[at],
  })
}

// Returns the slot of each profile.
pub fn inverse(order: [Size]) -> List<Size> {
  proved require are_different(order) and every profile in order { profile < order.size }
  claim every slot in result { slot < order.size }
  claim result.size == order.size
    and every slot, profile in order { profile < result.size and result[profile] == slot }

  var slots = List.filled(order.size, Size(0))
  for slot, profile in order { slots[profile] = slot }

  slots
}

// Returns the subjects in these slots, in order of position.
pub fn subjects_in(slots: [Size], order: [Size], profiles: [Profile]) -> List<Size> {
  proved require every slot in slots { slot < order.size and order[slot] < profiles.size }
  proved require every i in 0..slots.size {
    every j in 0..i {
      profiles[order[slots[j]]].subject != profiles[order[slots[i]]].subject
    }
  }

  claim result.size == slots.size and is_ascending(result)
  claim every subject in result {
    any slot in slots { profiles[order[slot]].subject == subject }
  }

  slots.map(slot => profiles[order[slot]].subject).sorted()
}
