// Sweeps through the cases in order of time, and draws each one's controls.

part drawing_proofs

import random { Rng }
import ../riskset { MatchedSet }
import ./chance { is_chance }
import ./events { Case, are_the_cases }
import ./pool { Pool, is_member }
import ./promises {
  are_first_events, are_in_order, chance_of_being_missed, count_candidates, count_sets,
  follows_the_formula, follows_the_rules, has_every_candidate, has_the_events_due, is_ascending,
  is_candidate, was_a_candidate,
}
import ./rounding { error_grows_by_a_draw, has_gained, operation_error }
import ./rules { is_at_risk, is_first_event, is_usable }
import ./slot_chances { layer_count }
import ./slots { Layout, latest_profiles_are_current, pool_has_the_candidates }
import ./study { Design, Subject }
import ./sweep { Sweep }
import ./timeline { steps_through }

// `control_chances` has each subject's chance of being a control in at least one of the sets.
pub data Draws { sets: List<MatchedSet>, control_chances: List<F64> }

// Draws a set for every case, even one that has no candidates.
pub fn draw_sets(cases: [Case], subjects: [Subject], design: Design, seed: Int) -> Draws {
  proved require every subject in subjects { is_usable(subject, subjects[0], design) }
  proved require are_the_cases(cases, subjects, design.repeat_events)
  claim result.sets.size == cases.size and has_the_events_due(result.sets, [], subjects, design)
  claim every set in result.sets { follows_the_rules(set, subjects, design) }
  claim are_in_order(result.sets)
  claim result.control_chances.size == subjects.size
  claim every subject, chance in result.control_chances {
    follows_the_formula(chance, subject, result.sets, subjects, design)
  }

  layout = Layout.new(subjects, design)
  var sweep = start_sweep(layout, subjects, design)
  var rng = random.new(seed), sets = List<MatchedSet>()
  for at, case in cases {
    invariant is_sweep_of(sweep, layout, subjects)
    invariant at == cases.size or not sweep.is_past(cases[at].time)
    invariant sets.size == at
      and every i, set in sets { set.case == cases[i].subject and set.time == cases[i].time }
    invariant every set in sets { follows_the_rules(set, subjects, design) }
    invariant every subject in 0..subjects.size {
      follows_the_formula(sweep.chance_of(subject), subject, sets, subjects, design)
    }

    spec before = sweep
    set = draw_set(case, edit sweep, edit rng, layout, subjects, design)
    prove every subject in 0..subjects.size {
      follows_the_formula(sweep.chance_of(subject), subject, sets + [set], subjects, design)
    } by {
      formula_takes_a_set(
        before.chance_of(subject),
        sweep.chance_of(subject),
        layer_count(layout.profiles.size) + 1,
        subject,
        sets,
        set,
        subjects,
        design,
      )
    }

    sets.push(set)
  }

  Draws { sets, control_chances: sweep.finish() }
}

// Returns a sweep that's before the start of time, when nobody has had a chance of being drawn.
fn start_sweep(layout: Layout, subjects: [Subject], design: Design) -> Sweep {
  proved require every subject in subjects { is_usable(subject, subjects[0], design) }
  proved require layout.is_for(subjects, design)
  claim is_sweep_of(result, layout, subjects) and every time: Int { not result.is_past(time) }
  claim every subject in 0..subjects.size { identical(result.chance_of(subject), 0.0) }

  Sweep.new(timeline.boundaries(subjects), layout.moves(), subjects.size)
}

// Advances the sweep to the case's time, draws its controls, and records each candidate's chance.
fn draw_set(
  case: Case,
  edit sweep: Sweep,
  edit rng: Rng,
  layout: Layout,
  subjects: [Subject],
  design: Design,
) -> MatchedSet {
  proved require every subject in subjects { is_usable(subject, subjects[0], design) }
  proved require layout.is_for(subjects, design) and is_sweep_of(sweep, layout, subjects)
  proved require case.subject < subjects.size and subjects[case.subject].events.has(case.time)
  proved require not sweep.is_past(case.time)
  claim is_sweep_of(sweep, layout, subjects) and not sweep.is_past(case.time)
  claim result.case == case.subject and result.time == case.time
  claim follows_the_rules(result, subjects, design)
  claim every subject in 0..subjects.size {
    (before, after) = ((old sweep).chance_of(subject), sweep.chance_of(subject))
    if is_candidate(subjects, design, case, subject) {
      result.candidates > 0
        and has_gained(
          before,
          F64(result.controls.size) / F64(result.candidates),
          after,
          layer_count(layout.profiles.size) + 1,
        )
    } else {
      identical(after, before)
    }
  }

  Layout { profiles, index } = layout

  // The case's own event has ended its risk by now, so it isn't among its candidates.
  sweep.advance_to(case.time)
  proof latest_profiles_are_current(sweep.latest, profiles, subjects, design, case.time)
  pool = Pool.new(index.matches(sweep.slot_of(case.subject), sweep.at_risk), sweep.at_risk)
  prove every slot, held in index.order {
    is_member(pool.runs, sweep.at_risk.counts, slot)
      == (sweep.latest[profiles[held].subject] == held
        and is_candidate(subjects, design, case, profiles[held].subject))
  }

  proof pool_has_the_candidates(
    pool, sweep.at_risk.counts, index.order, sweep.latest, profiles, subjects, design, case,
  )

  drawn = pool.draw(edit rng, min(design.controls_per_case, pool.size), sweep.at_risk)
  traits = profiles[sweep.latest[case.subject]].traits
  set = MatchedSet {
    time: case.time,
    case: case.subject,
    controls: layout.subjects_in(drawn),
    candidates: pool.size,
    is_short: pool.size < design.controls_per_case,
    labels: traits.labels,
    measures: traits.measures,
  }

  prove follows_the_rules(set, subjects, design) by {
    no_candidate_is_left_out(set.controls, subjects, design, case)
  }

  if pool.size > 0 {
    sweep.record_draw(pool.runs, F64(drawn.size) / F64(pool.size))
  }

  set
}

// Whether the sweep moves these subjects through this layout's slots, and puts them at risk at just
// the right times.
spec fn is_sweep_of(sweep: Sweep, layout: Layout, subjects: [Subject]) -> Bool {
  sweep.latest.size == subjects.size
    and layout.has_moves(sweep.moves)
    and every position, subject in subjects {
      every time: Int {
        (steps_through(sweep.boundaries, position, time) > 0) == is_at_risk(subject, time)
      }
    }
}
