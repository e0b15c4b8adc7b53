// Sweeps through the cases in order of time, and draws each one's controls.

part drawing_proofs

import random
import ../riskset { MatchedSet }
import ./chance { is_chance }
import ./events { Case, are_the_cases }
import ./matching { Index }
import ./pool { Pool, is_member }
import ./profile { profiles_of }
import ./promises {
  are_first_events, are_in_order, chance_of_being_missed, count_candidates, count_sets,
  follows_the_formula, follows_the_rules, has_every_candidate, has_the_events_due, is_ascending,
  is_candidate, was_a_candidate,
}
import ./rounding { error_grows_by_a_draw, has_gained, operation_error }
import ./rules { is_first_event, is_usable }
import ./slot_chances { layer_count, layers_are_few }
import ./slots {
  inverse, latest_profiles_are_current, moves_of, ordering_is_complete, pool_has_the_candidates,
  subjects_in,
}
import ./study { Design, Subject }
import ./sweep { Sweep }
import ./timeline

// `control_chances` has each subject's chance of being a control in at least one of the sets.
pub data Draws { sets: List<MatchedSet>, control_chances: List<F64> }

// Draws a set for every case, even one that has no candidates.
pub fn draw_sets(cases: [Case], subjects: [Subject], design: Design, seed: Int) -> Draws {
  proved require every subject in subjects { is_usable(subject, subjects[0], design) }
  proved require are_the_cases(cases, subjects, design.repeat_events)
  claim result.sets.size == cases.size and has_the_events_due(result.sets, [], subjects, design)
  claim every set in result.sets { follows_the_rules(set, subjects, design) }
  claim are_in_order(result.sets)
  claim result.control_chances.size == subjects.size
  claim every subject, chance in result.control_chances {
    follows_the_formula(chance, subject, result.sets, subjects, design)
  }

  profiles = profiles_of(subjects)
  index = Index.new(profiles, design.tolerances)
  proof ordering_is_complete(index.order, profiles.size)
  moves = moves_of(profiles, inverse(index.order))
  prove every at, move in moves { index.order[move.slot] == at }

  var sweep = Sweep.new(timeline.boundaries(subjects), moves, subjects.size)
  var rng = random.new(seed), sets = List<MatchedSet>()
  for at, case in cases {
    invariant at == cases.size or not sweep.is_past(cases[at].time)
    invariant sets.size == at
      and every i, set in sets { set.case == cases[i].subject and set.time == cases[i].time }
    invariant every subject in 0..subjects.size {
      follows_the_formula(sweep.chance_of(subject), subject, sets, subjects, design)
    }

    // The case's own event has ended its risk by now, so it isn't among its candidates.
    sweep.advance_to(case.time)
    proof latest_profiles_are_current(sweep.latest, profiles, subjects, design, case.time)
    pool = Pool.new(index.matches(sweep.slot_of(case.subject), sweep.at_risk), sweep.at_risk)
    prove every slot, held in index.order {
      is_member(pool.runs, sweep.at_risk.counts, slot)
        == (sweep.latest[profiles[held].subject] == held
          and is_candidate(subjects, design, case, profiles[held].subject))
    }

    proof pool_has_the_candidates(
      pool, sweep.at_risk.counts, index.order, sweep.latest, profiles, subjects, design, case,
    )

    picked = pool.draw(edit rng, min(design.controls_per_case, pool.size), sweep.at_risk)
    traits = profiles[sweep.latest[case.subject]].traits
    set = MatchedSet {
      time: case.time,
      case: case.subject,
      controls: subjects_in(picked, index.order, profiles),
      candidates: pool.size,
      is_short: pool.size < design.controls_per_case,
      labels: traits.labels,
      measures: traits.measures,
    }

    prove follows_the_rules(set, subjects, design) by {
      no_candidate_is_left_out(set.controls, subjects, design, case)
    }

    spec before = sweep
    if pool.size > 0 {
      sweep.record_draw(pool.runs, F64(picked.size) / F64(pool.size))
    }

    prove every subject in 0..subjects.size {
      follows_the_formula(sweep.chance_of(subject), subject, sets + [set], subjects, design)
    } by {
      layers_are_few(profiles.size)
      formula_takes_a_set(
        before.chance_of(subject),
        sweep.chance_of(subject),
        layer_count(profiles.size) + 1,
        subject,
        sets,
        set,
        subjects,
        design,
      )
    }

    sets.push(set)
  }

  Draws { sets, control_chances: sweep.finish() }
}
