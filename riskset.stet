// Draws controls for each failure or departure from the subjects that were still at risk at that
// moment. This is known as risk-set sampling, or a nested case-control design.

pub module

import random
import ./src/matching { Index }
import ./src/pool { Pool }
import ./src/study
import ./src/sweep { Sweep }
import ./src/timeline

pub type Period = study.Period
pub type Subject = study.Subject
pub type Design = study.Design
pub type ControlCount = study.ControlCount
pub type Tolerance = study.Tolerance
pub type Unobserved = study.Unobserved
pub type InvalidSubject = study.InvalidSubject
pub type Reason = study.Reason

// One event and its controls. Subjects are given by their positions in the caller's list.
pub data MatchedSet {
  time: Int,
  case: Size,
  // These are in order of position, so the first few aren't a random sample of them.
  controls: List<Size>,
  // The number of subjects that the controls were drawn from.
  candidates: Size,
  // True if there were fewer candidates than the design asks for. They're then all controls.
  is_short: Bool,
}

pub data Chosen {
  subject: Size,
  // The number of subjects that it stands for, which is 1 over its chance of being chosen.
  weight: F64,
}

pub data Sample {
  // One for each observed event, in order of time and then of case.
  sets: List<MatchedSet>,
  // The histories to examine. Each subject that's in any set is here once, in order of position.
  chosen: List<Chosen>,
  // For every subject, its chance of being in at least one set, which doesn't depend on the seed.
  // It's 1 for a case, and 0 for a subject that was never a candidate.
  chances: List<F64>,
}

// Draws controls for every observed event. The same arguments always give the same sample.
pub fn sample(subjects: [Subject], design: Design, seed: Int) -> Sample fails InvalidSubject {
  study.validate(subjects, design)

  index = Index.new(subjects, design.tolerances)
  slot_of = inverse(index.order)

  var sweep = Sweep.new(timeline.changes(subjects, index.order), subjects.size)
  var rng = random.new(seed), sets = List<MatchedSet>()
  for case in timeline.cases(subjects) {
    // The case's own event has ended its risk by now, so it isn't among its candidates.
    sweep.advance_to(case.time)
    pool = Pool.new(index.matches(slot_of[case.subject]), sweep.at_risk)
    slots = pool.draw(edit rng, min(design.controls_per_case, pool.size), sweep.at_risk)
    if pool.size > 0 {
      sweep.record_draw(pool.runs, F64(slots.size) / F64(pool.size))
    }

    sets.push(MatchedSet {
      time: case.time,
      case: case.subject,
      controls: slots.map(slot => index.order[slot]).sorted(),
      candidates: pool.size,
      is_short: pool.size < design.controls_per_case,
    })
  }

  chance_in = sweep.finish()
  var chances = slot_of.map(slot => chance_in[slot])
  for set in sets { chances[set.case] = 1.0 }
  Sample { chosen: chosen_in(sets, chances), sets, chances }
}

fn chosen_in(sets: [MatchedSet], chances: [F64]) -> List<Chosen> {
  var is_chosen = List.filled(chances.size, false), chosen = List<Chosen>()
  for set in sets {
    is_chosen[set.case] = true
    for control in set.controls { is_chosen[control] = true }
  }

  for subject, chance in chances {
    if is_chosen[subject] { chosen.push(Chosen { subject, weight: 1.0 / chance }) }
  }

  chosen
}

fn inverse(permutation: [Size]) -> List<Size> {
  var positions = List.filled(permutation.size, Size(0))
  for position, value in permutation { positions[value] = position }
  positions
}
