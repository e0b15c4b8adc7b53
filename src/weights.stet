// Works out, from the sets, each subject's overall chance, and who was chosen with what weight.

import ../riskset { Chosen, MatchedSet }
import ./chance { is_chance }
import ./promises {
  are_the_chances, follows_the_rules, has_its_weight, is_a_case, is_in_a_set, is_left_out,
  lists_everyone_once,
}
import ./study { Design, Subject }

// Returns each subject's chance of being chosen, from its chance of being a control.
pub fn overall_chances(take chances: List<F64>, sets: [MatchedSet]) -> List<F64> {
  proved require every set in sets { set.case < chances.size }
  claim result.size == old chances.size and every subject, chance in result {
    identical(chance, if is_a_case(sets, subject) { 1.0 } else { (old chances)[subject] })
  }

  for set in sets { chances[set.case] = 1.0 }

  chances
}

// Returns each subject that's in a set, with its weight, in order of position.
pub fn chosen_in(sets: [MatchedSet], chances: [F64]) -> List<Chosen> {
  proved require every set in sets {
    set.case < chances.size and every control in set.controls { control < chances.size }
  }

  proved require every subject, chance in chances {
    if is_in_a_set(sets, subject) { is_chance(chance) and chance > 0.0 }
  }

  claim lists_everyone_once(result, sets, chances.size)
  claim every each in result { has_its_weight(each, chances) }

  var is_chosen = List.filled(chances.size, false), chosen = List<Chosen>()
  for at, set in sets {
    invariant every subject, flag in is_chosen { flag == is_in_a_set(sets[..at], subject) }

    is_chosen[set.case] = true
    for done, control in set.controls {
      invariant every subject, flag in is_chosen {
        flag
          == (is_in_a_set(sets[..at], subject)
            or subject == set.case
            or any each in set.controls[..done] { each == subject })
      }

      is_chosen[control] = true
    }
  }

  for subject, chance in chances {
    if is_chosen[subject] { chosen.push(Chosen { subject, weight: 1.0 / chance }) }
  }

  chosen
}

pub proof fn only_those_with_a_chance_are_in_sets(
  chances: [F64],
  sets: [MatchedSet],
  subjects: [Subject],
  design: Design,
) {
  require sets.size <= Size.max_items(), are_the_chances(chances, sets, subjects, design)
  require every set in sets { follows_the_rules(set, subjects, design) }
  claim every subject, chance in chances {
    if is_in_a_set(sets, subject) { is_chance(chance) and chance > 0.0 }
  }
}

pub proof fn those_without_a_chance_are_left_out(
  chances: [F64],
  sets: [MatchedSet],
  subjects: [Subject],
  design: Design,
) {
  require sets.size <= Size.max_items(), are_the_chances(chances, sets, subjects, design)
  claim chances.count(chance => chance == 0.0)
    == range_list(0, subjects.size).count(subject => is_left_out(subject, sets, subjects, design))

  prove every subject, chance in chances {
    (chance == 0.0) == is_left_out(subject, sets, subjects, design)
  }
}
