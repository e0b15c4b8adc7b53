// Draws controls for each failure or departure from the subjects that were still at risk at that
// moment. This is known as risk-set sampling, or a nested case-control design.
//
// The package offers one function, `sample`, and the claims at its top are what it promises.

pub module

must not panic

import ./src/drawing { Draws, draw_sets, only_first_events_have_sets }
import ./src/dropping { drop_unmatched, formula_ignores_unmatched }
import ./src/events
import ./src/promises {
  are_dropped_in_order, are_first_events, are_in_order, are_the_chances, follows_the_formula,
  follows_the_rules, has_its_weight, has_the_events_due, is_left_out, is_unmatched,
  lists_everyone_once,
}
import ./src/rules { count_unobserved_events, is_first_problem, is_usable }
import ./src/study
import ./src/weights {
  chosen_in, only_those_with_a_chance_are_in_sets, overall_chances,
  those_without_a_chance_are_left_out,
}

// What you supply. src/study.stet describes each field.
pub type Subject = study.Subject
pub type Period = study.Period
pub type Change = study.Change
pub type Design = study.Design
pub type ControlCount = study.ControlCount
pub type Tolerance = study.Tolerance
pub type Unobserved = study.Unobserved
pub type Repeats = study.Repeats
pub type Unmatched = study.Unmatched

// Why a study is refused.
pub type InvalidSubject = study.InvalidSubject
pub type Reason = study.Reason

// What you get. A caller's saved data knows each record by its module, so moving one out of this
// module, or out of src/study.stet, would stop such a program from building.

// One event and its controls. Subjects are given by their positions in the caller's list.
pub data MatchedSet {
  time: Int,
  case: Size,
  // These are in order of position, so the first few aren't a random sample of them.
  controls: List<Size>,
  // The number of subjects that the controls were drawn from.
  candidates: Size,
  // True if there were fewer candidates than the design asks for. They're then all controls.
  is_short: Bool,
  // The traits that the case had at `time`. They have defaults so that a caller can build a set
  // without them.
  labels: List<Text> = [],
  measures: List<Int> = [],
}

pub data Chosen {
  subject: Size,
  // The number of subjects that it stands for, which is 1 over its chance of being chosen.
  weight: F64,
}

// An event that got no set because it had no candidates.
pub data DroppedEvent { time: Int, subject: Size }

// The later fields have defaults so that a caller can build one from just the first three.
pub data Sample {
  // One for each observed event that isn't skipped or dropped, in order of time and then of case.
  sets: List<MatchedSet>,
  // The histories to examine. Each subject that's in any set is here once, in order of position.
  chosen: List<Chosen>,
  // For every subject, its chance of being in at least one set, which doesn't depend on the seed.
  // It's 1 for the case of a set, and 0 for any other subject that was never a candidate.
  chances: List<F64>,
  // The number of observed events that got no set because they were repeats.
  skipped_repeats: Size = 0,
  // The number of subjects whose chance is 0. No weight stands for them, so weighted totals, rates
  // and shares leave them out. Most never failed, so a weighted failure rate can be far too high.
  subjects_without_chance: Size = 0,
  // In order of time and then of subject. It's empty unless the design drops unmatched events. A
  // subject here can still be in other sets, and then has a chance and a weight like anyone else.
  dropped_events: List<DroppedEvent> = [],
  // The number of listed events, first or not, that were outside all of their subject's periods.
  // It's 0 unless the design censors those.
  censored_events: Size = 0,
}

// Draws controls for each observed first event, and for observed repeats if the design includes
// them. An event without candidates gets an empty set, unless the design drops it. The same
// arguments always give the same sample. src/promises.stet and src/rules.stet define the terms of
// its claims.
pub fn sample(subjects: [Subject], design: Design, seed: Int) -> Sample fails InvalidSubject
    uses nothing {
  claim terminates

  // It refuses just the studies that have a problem, and names the first subject that has one.
  claim succeeds == every subject in subjects { is_usable(subject, subjects[0], design) }
  claim if fails InvalidSubject { subject, reason } {
    is_first_problem(subject, reason, subjects, design)
  }

  // Each set has the right number of controls, they all qualify, and it reports its case's traits.
  claim if succeeds {
    every set in result.sets { follows_the_rules(set, subjects, design) }
  }

  // Every event that's due a set either has one or is dropped, in order, and there are no others.
  claim if succeeds {
    has_the_events_due(result.sets, result.dropped_events, subjects, design)
  }

  claim if succeeds {
    are_in_order(result.sets) and are_dropped_in_order(result.dropped_events)
  }

  // No listed event vanishes. The unobserved ones are the censored ones, so the other three counts
  // add up to those that were observed.
  claim if succeeds {
    result.sets.size + result.dropped_events.size + result.skipped_repeats + result.censored_events
      == subjects.sum(subject => subject.events.size)
  }

  claim if succeeds { result.censored_events == count_unobserved_events(subjects) }
  claim if succeeds and design.unobserved_events is :refuse { result.censored_events == 0 }

  // By default, a subject that keeps failing counts once: it's never a case twice, or after an
  // earlier event has barred it from being a control. Otherwise no repeat is skipped.
  claim if succeeds and design.repeat_events is :skip { are_first_events(result.sets, subjects) }
  claim if succeeds and design.repeat_events is :include { result.skipped_repeats == 0 }

  // Nothing is dropped unless the design says so. Then no set is left without a control, and no
  // event is lost that anyone could have been a control for.
  claim if succeeds and design.unmatched_events is :keep { result.dropped_events.is_empty() }
  claim if succeeds and design.unmatched_events is :drop {
    every set in result.sets { not set.controls.is_empty() }
  }

  claim if succeeds {
    every event in result.dropped_events { is_unmatched(event, subjects, design) }
  }

  // Each subject has one chance, which is 1 for a case, and otherwise follows from the sets that it
  // was a candidate for. Everyone that no weight stands for is counted, and nobody else.
  claim if succeeds {
    are_the_chances(result.chances, result.sets, subjects, design)
  }

  claim if succeeds {
    result.subjects_without_chance == result.chances.count(chance => chance == 0.0)
      and result.subjects_without_chance == range_list(0, subjects.size)
        .count(subject => { is_left_out(subject, result.sets, subjects, design) })
  }

  // No history is examined in vain, and none that's needed is left out. Nobody is chosen who had no
  // chance, so no weight is infinite.
  claim if succeeds {
    lists_everyone_once(result.chosen, result.sets, subjects.size)
  }

  claim if succeeds {
    every each in result.chosen { has_its_weight(each, result.chances) }
  }

  study.validate(subjects, design)

  // Without this step, the proof that `:refuse` censors nothing takes a long search.
  prove if design.unobserved_events is :refuse { count_unobserved_events(subjects) == 0 }
  listed = events.classify(subjects, design.repeat_events)
  var Draws { sets, control_chances } = draw_sets(listed.cases, subjects, design, seed)
  spec drawn = sets
  proof only_first_events_have_sets(drawn, subjects, design)

  // This comes after the draws, so that it has no say in them, and before the chances, so that a
  // dropped event doesn't make its subject a case.
  dropped_events = if design.unmatched_events is :drop { drop_unmatched(edit sets) } else { [] }
  prove every subject, chance in control_chances {
    follows_the_formula(chance, subject, sets, subjects, design)
  } by {
    formula_ignores_unmatched(chance, subject, drawn, subjects, design)
  }

  chances = overall_chances(control_chances, sets)
  proof only_those_with_a_chance_are_in_sets(chances, sets, subjects, design)
  chosen = chosen_in(sets, chances)
  proof those_without_a_chance_are_left_out(chances, sets, subjects, design)
  subjects_without_chance = chances.count(chance => chance == 0.0)
  Sample {
    sets,
    chosen,
    chances,
    skipped_repeats: listed.skipped_repeats,
    subjects_without_chance,
    dropped_events,
    censored_events: listed.censored,
  }
}

// One more promise, which takes two calls to state: dropping leaves exactly the sets with controls
// that the same seed gives otherwise.
pub proof fn dropping_alters_no_draw(subjects: [Subject], design: Design, seed: Int) {
  spec dropping = Design { ..design, unmatched_events: :drop }
  spec keeping = Design { ..design, unmatched_events: :keep }
  claim if sample(subjects, keeping, seed) returns kept {
    if sample(subjects, dropping, seed) returns rest {
      rest.sets == kept.sets.filter(set => not set.controls.is_empty())
    }
  }

  if sample(subjects, keeping, seed) returns kept {
    filter_same(kept.sets, set => set.candidates > 0, set => not set.controls.is_empty())
  }
}
