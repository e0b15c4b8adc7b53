// Draws controls for each failure or departure from the subjects that were still at risk at that
// moment. This is known as risk-set sampling, or a nested case-control design.

pub module

must not panic

part src/riskset_proofs

import random
import ./src/chance { is_chance }
import ./src/rounding { draw_error, error_grows_by_a_draw, has_gained, operation_error }
import ./src/dropping { drop_unmatched, formula_ignores_unmatched }
import ./src/events { Case, are_by_time_then_subject, are_the_cases }
import ./src/matching { Index, is_ordering }
import ./src/slot_chances { layer_count, layers_are_few }
import ./src/pool { Pool, is_member, members_before }
import ./src/profile { Profile, are_profiles_of, profiles_of }
import ./src/promises {
  are_dropped_in_order, are_first_events, are_in_order, are_the_chances, chance_of_being_missed,
  count_candidates, count_dropped, count_sets, follows_the_formula, follows_the_rules,
  has_every_candidate, has_its_weight, has_the_events_due, is_a_case, is_ascending, is_candidate,
  is_in_a_set, is_left_out, is_unmatched, lists_everyone_once, was_a_candidate,
}
import ./src/rules {
  count_observed_events, count_unobserved_events, is_at_risk, is_event_free, is_first_problem,
  is_match, is_usable, sets_due_at, traits_at,
}
import ./src/study
import ./src/sweep { Move, Sweep }
import ./src/timeline
import ./src/weights {
  chosen_in, only_those_with_a_chance_are_in_sets, overall_chances,
  those_without_a_chance_are_left_out,
}

// What you supply. src/study.stet describes each field.
pub type Subject = study.Subject
pub type Period = study.Period
pub type Change = study.Change
pub type Design = study.Design
pub type ControlCount = study.ControlCount
pub type Tolerance = study.Tolerance
pub type Unobserved = study.Unobserved
pub type Repeats = study.Repeats
pub type Unmatched = study.Unmatched

// Why a study is refused.
pub type InvalidSubject = study.InvalidSubject
pub type Reason = study.Reason

// What you get. A caller's saved data knows each record by its module, so moving one out of this
// module, or out of src/study.stet, would stop such a program from building.

// One event and its controls. Subjects are given by their positions in the caller's list.
pub data MatchedSet {
  time: Int,
  case: Size,
  // These are in order of position, so the first few aren't a random sample of them.
  controls: List<Size>,
  // The number of subjects that the controls were drawn from.
  candidates: Size,
  // True if there were fewer candidates than the design asks for. They're then all controls.
  is_short: Bool,
  // The traits that the case had at `time`. They have defaults so that a caller can build a set
  // without them.
  labels: List<Text> = [],
  measures: List<Int> = [],
}

pub data Chosen {
  subject: Size,
  // The number of subjects that it stands for, which is 1 over its chance of being chosen.
  weight: F64,
}

// An event that got no set because it had no candidates.
pub data DroppedEvent { time: Int, subject: Size }

// The later fields have defaults so that a caller can build one from just the first three.
pub data Sample {
  // One for each observed event that isn't skipped or dropped, in order of time and then of case.
  sets: List<MatchedSet>,
  // The histories to examine. Each subject that's in any set is here once, in order of position.
  chosen: List<Chosen>,
  // For every subject, its chance of being in at least one set, which doesn't depend on the seed.
  // It's 1 for the case of a set, and 0 for any other subject that was never a candidate.
  chances: List<F64>,
  // The number of observed events that got no set because they were repeats.
  skipped_repeats: Size = 0,
  // The number of subjects whose chance is 0. No weight stands for them, so weighted totals, rates
  // and shares leave them out. Most never failed, so a weighted failure rate can be far too high.
  subjects_without_chance: Size = 0,
  // In order of time and then of subject. It's empty unless the design drops unmatched events. A
  // subject here can still be in other sets, and then has a chance and a weight like anyone else.
  dropped_events: List<DroppedEvent> = [],
  // The number of listed events, first or not, that were outside all of their subject's periods.
  // It's 0 unless the design censors those.
  censored_events: Size = 0,
}

// Draws controls for each observed first event, and for observed repeats if the design includes
// them. An event without candidates gets an empty set, unless the design drops it. The same
// arguments always give the same sample.
pub fn sample(subjects: [Subject], design: Design, seed: Int) -> Sample fails InvalidSubject
    uses nothing {
  claim terminates
  claim succeeds == every subject in subjects { is_usable(subject, subjects[0], design) }
  claim if fails InvalidSubject { subject, reason } {
    is_first_problem(subject, reason, subjects, design)
  }

  // Every event that's due a set either has one or is dropped, and there are no others. Each set
  // has the right number of controls, they all qualify, and it reports its case's traits.
  claim if succeeds {
    has_the_events_due(result.sets, result.dropped_events, subjects, design)
      and every set in result.sets { follows_the_rules(set, subjects, design) }
  }

  // The sets are those that were drawn, less any that are dropped.
  claim if succeeds {
    drawn =
      draw_sets(events.classify(subjects, design.repeat_events).cases, subjects, design, seed).sets
    result.sets
      == if design.unmatched_events is :drop {
        drawn.filter(set => set.candidates > 0)
      } else {
        drawn
      }
  }

  claim if succeeds { are_in_order(result.sets) }
  claim if succeeds { are_dropped_in_order(result.dropped_events) }

  // Nothing is dropped unless the design says so, and then no set is left without a control.
  claim if succeeds and design.unmatched_events is :keep { result.dropped_events.is_empty() }
  claim if succeeds and design.unmatched_events is :drop {
    every set in result.sets { not set.controls.is_empty() }
  }

  // No event is lost to the study that anyone could have been a control for.
  claim if succeeds {
    every event in result.dropped_events { is_unmatched(event, subjects, design) }
  }

  // By default, a subject that keeps failing counts once: it's never a case twice, or after an
  // earlier event has barred it from being a control.
  claim if succeeds and design.repeat_events is :skip { are_first_events(result.sets, subjects) }

  // No observed event vanishes.
  claim if succeeds {
    result.sets.size + result.skipped_repeats + result.dropped_events.size
      == count_observed_events(subjects)
  }

  // Nor does any other that was listed.
  claim if succeeds {
    result.sets.size + result.skipped_repeats + result.dropped_events.size + result.censored_events
      == subjects.sum(subject => subject.events.size)
  }

  claim if succeeds { result.censored_events == count_unobserved_events(subjects) }
  claim if succeeds and design.unobserved_events is :refuse { result.censored_events == 0 }
  claim if succeeds and design.repeat_events is :include { result.skipped_repeats == 0 }

  // No history is examined in vain, and none that's needed is left out.
  claim if succeeds {
    lists_everyone_once(result.chosen, result.sets, subjects.size)
  }

  // Each subject has one chance, which is 1 for a case, and otherwise follows from the sets that it
  // was a candidate for.
  claim if succeeds {
    are_the_chances(result.chances, result.sets, subjects, design)
  }

  // Everyone that no weight stands for is counted, and nobody else.
  claim if succeeds {
    result.subjects_without_chance == result.chances.count(chance => chance == 0.0)
      and result.subjects_without_chance == range_list(0, subjects.size)
        .count(subject => { is_left_out(subject, result.sets, subjects, design) })
  }

  // Nobody is chosen who had no chance, so no weight is infinite.
  claim if succeeds {
    every each in result.chosen { has_its_weight(each, result.chances) }
  }

  study.validate(subjects, design)
  listed = events.classify(subjects, design.repeat_events)
  var Draws { sets, control_chances } = draw_sets(listed.cases, subjects, design, seed)
  spec drawn = sets
  proof only_first_events_have_sets(drawn, subjects, design)

  // This comes after the draws, so that it has no say in them, and before the chances, so that a
  // dropped event doesn't make its subject a case.
  dropped_events = if design.unmatched_events is :drop { drop_unmatched(edit sets) } else { [] }
  prove every subject, chance in control_chances {
    follows_the_formula(chance, subject, sets, subjects, design)
  } by {
    formula_ignores_unmatched(chance, subject, drawn, subjects, design)
  }

  chances = overall_chances(control_chances, sets)
  proof only_those_with_a_chance_are_in_sets(chances, sets, subjects, design)
  chosen = chosen_in(sets, chances)
  proof those_without_a_chance_are_left_out(chances, sets, subjects, design)
  subjects_without_chance = chances.count(chance => chance == 0.0)
  Sample {
    sets,
    chosen,
    chances,
    skipped_repeats: listed.skipped_repeats,
    subjects_without_chance,
    dropped_events,
    censored_events: listed.censored,
  }
}

// `control_chances` has each subject's chance of being a control in at least one of the sets.
data Draws { sets: List<MatchedSet>, control_chances: List<F64> }

// Draws a set for every case, even one that has no candidates.
fn draw_sets(cases: [Case], subjects: [Subject], design: Design, seed: Int) -> Draws {
  proved require every subject in subjects { is_usable(subject, subjects[0], design) }
  proved require are_the_cases(cases, subjects, design.repeat_events)
  claim result.sets.size == cases.size and has_the_events_due(result.sets, [], subjects, design)
  claim every set in result.sets { follows_the_rules(set, subjects, design) }
  claim are_in_order(result.sets)
  claim result.control_chances.size == subjects.size
  claim every subject, chance in result.control_chances {
    follows_the_formula(chance, subject, result.sets, subjects, design)
  }

  profiles = profiles_of(subjects)
  index = Index.new(profiles, design.tolerances)
  proof ordering_is_complete(index.order, profiles.size)
  moves = moves_of(profiles, inverse(index.order))
  prove every at, move in moves { index.order[move.slot] == at }

  var sweep = Sweep.new(timeline.boundaries(subjects), moves, subjects.size)
  var rng = random.new(seed), sets = List<MatchedSet>()
  for at, case in cases {
    invariant at == cases.size or not sweep.is_past(cases[at].time)
    invariant sets.size == at
      and every i, set in sets { set.case == cases[i].subject and set.time == cases[i].time }
    invariant every subject in 0..subjects.size {
      follows_the_formula(sweep.chance_of(subject), subject, sets, subjects, design)
    }

    // The case's own event has ended its risk by now, so it isn't among its candidates.
    sweep.advance_to(case.time)
    proof latest_profiles_are_current(sweep.latest, profiles, subjects, design, case.time)
    pool = Pool.new(index.matches(sweep.slot_of(case.subject), sweep.at_risk), sweep.at_risk)
    prove every slot, held in index.order {
      is_member(pool.runs, sweep.at_risk.counts, slot)
        == (sweep.latest[profiles[held].subject] == held
          and is_candidate(subjects, design, case, profiles[held].subject))
    }

    proof pool_has_the_candidates(
      pool, sweep.at_risk.counts, index.order, sweep.latest, profiles, subjects, design, case,
    )

    slots = pool.draw(edit rng, min(design.controls_per_case, pool.size), sweep.at_risk)
    traits = profiles[sweep.latest[case.subject]].traits
    set = MatchedSet {
      time: case.time,
      case: case.subject,
      controls: subjects_in(slots, index.order, profiles),
      candidates: pool.size,
      is_short: pool.size < design.controls_per_case,
      labels: traits.labels,
      measures: traits.measures,
    }

    prove follows_the_rules(set, subjects, design) by {
      no_candidate_is_left_out(set.controls, subjects, design, case)
    }

    spec before = sweep
    if pool.size > 0 {
      sweep.record_draw(pool.runs, F64(slots.size) / F64(pool.size))
    }

    prove every subject in 0..subjects.size {
      follows_the_formula(sweep.chance_of(subject), subject, sets + [set], subjects, design)
    } by {
      layers_are_few(profiles.size)
      formula_takes_a_set(
        before.chance_of(subject),
        sweep.chance_of(subject),
        layer_count(profiles.size) + 1,
        subject,
        sets,
        set,
        subjects,
        design,
      )
    }

    sets.push(set)
  }

  Draws { sets, control_chances: sweep.finish() }
}

// Dropping leaves exactly the sets with controls that the same seed gives otherwise.
pub proof fn dropping_alters_no_draw(subjects: [Subject], design: Design, seed: Int) {
  spec dropping = Design { ..design, unmatched_events: :drop }
  spec keeping = Design { ..design, unmatched_events: :keep }
  claim if sample(subjects, keeping, seed) returns kept {
    if sample(subjects, dropping, seed) returns rest {
      rest.sets == kept.sets.filter(set => not set.controls.is_empty())
    }
  }

  if sample(subjects, keeping, seed) returns kept {
    filter_same(kept.sets, set => set.candidates > 0, set => not set.controls.is_empty())
  }
}

// Returns the subjects in these slots, in order of position.
fn subjects_in(slots: [Size], order: [Size], profiles: [Profile]) -> List<Size> {
  proved require every slot in slots { slot < order.size and order[slot] < profiles.size }
  proved require every i in 0..slots.size {
    every j in 0..i {
      profiles[order[slots[j]]].subject != profiles[order[slots[i]]].subject
    }
  }

  claim result.size == slots.size and is_ascending(result)
  claim every subject in result {
    any slot in slots { profiles[order[slot]].subject == subject }
  }

  slots.map(slot => profiles[order[slot]].subject).sorted()
}

// Returns, for each profile, the move that takes its subject to its slot.
fn moves_of(profiles: [Profile], slot_of: [Size]) -> List<Move> {
  proved require slot_of.size == profiles.size
  claim result.size == profiles.size and every at, move in result {
    move.time == profiles[at].since
      and move.subject == profiles[at].subject
      and move.slot == slot_of[at]
  }

  List.filled_by(profiles.size, at => Move {
    time: profiles[at].since,
    subject: profiles[at].subject,
    slot: slot_of[at],
  })
}

// Returns the slot of each profile.
fn inverse(order: [Size]) -> List<Size> {
  proved require are_different(order) and every profile in order { profile < order.size }
  claim every slot in result { slot < order.size }
  claim result.size == order.size
    and every slot, profile in order { profile < result.size and result[profile] == slot }

  var slots = List.filled(order.size, Size(0))
  for slot, profile in order { slots[profile] = slot }

  slots
}
