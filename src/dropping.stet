// Drops the events that had no candidates, for a design that asks for that.

import ../riskset { DroppedEvent, MatchedSet }
import ./promises {
  chance_of_being_missed, count_dropped, count_sets, follows_the_formula, follows_the_rules,
  was_a_candidate,
}
import ./study { Design, Subject }

// Removes the sets that had no candidates, and returns their events.
pub fn drop_unmatched(edit sets: List<MatchedSet>) -> List<DroppedEvent> {
  claim sets == (old sets).filter(set => set.candidates > 0)
  claim result == events_of((old sets).filter(set => set.candidates == 0))
  claim sets.size + result.size == old sets.size
  claim every subject: Int {
    every time: Int {
      count_sets(sets, subject, time) + count_dropped(result, subject, time)
        == count_sets(old sets, subject, time)
    }
  }

  proof each_set_stays_or_is_dropped(sets)

  unmatched = sets.filter(set => set.candidates == 0)
  sets.retain(set => set.candidates > 0)
  unmatched.map(set => DroppedEvent { time: set.time, subject: set.case })
}

spec fn events_of(sets: [MatchedSet]) -> [DroppedEvent] {
  sets.map(set => DroppedEvent { time: set.time, subject: set.case })
}

proof fn each_set_stays_or_is_dropped(sets: [MatchedSet]) {
  claim sets.filter(set => set.candidates > 0).size + sets.filter(set => set.candidates == 0).size
    == sets.size
  decreases sets.size

  if sets.size > 0 { each_set_stays_or_is_dropped(sets[..sets.size - 1]) }
}

// A set without candidates adds nothing to anyone's chance of being a control.
pub proof fn formula_ignores_unmatched(
  chance: F64,
  subject: Int,
  sets: [MatchedSet],
  subjects: [Subject],
  design: Design,
) {
  require sets.size <= Size.max_items(),
    follows_the_formula(chance, subject, sets, subjects, design)
  require every set in sets { follows_the_rules(set, subjects, design) }
  claim follows_the_formula(
    chance,
    subject,
    sets.filter(set => set.candidates > 0),
    subjects,
    design,
  )

  product_ignores_unmatched(subject, sets, subjects, design)
}

proof fn product_ignores_unmatched(
  subject: Int,
  sets: [MatchedSet],
  subjects: [Subject],
  design: Design,
) {
  require every set in sets {
    if was_a_candidate(subject, set, subjects, design) { set.candidates > 0 }
  }

  spec matched = sets.filter(set => set.candidates > 0)
  claim identical(
    chance_of_being_missed(subject, matched, subjects, design),
    chance_of_being_missed(subject, sets, subjects, design),
  )
  claim matched.count(set => was_a_candidate(subject, set, subjects, design))
    == sets.count(set => was_a_candidate(subject, set, subjects, design))

  decreases sets.size

  if sets.size > 0 {
    product_ignores_unmatched(subject, sets[..sets.size - 1], subjects, design)
  }
}
