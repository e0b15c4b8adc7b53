// Facts that carry the other modules' claims about slots over to subjects, mostly by counting.

part of slots

spec fn are_different(numbers: [Size]) -> Bool {
  every i in 0..numbers.size {
    every j in 0..i { numbers[j] != numbers[i] }
  }
}

// Whether `latest` has, for each subject, a profile of its own with its traits at this time.
spec fn are_current(latest: [Size], profiles: [Profile], subjects: [Subject], time: Int) -> Bool {
  latest.size == subjects.size and every subject, at in latest {
    at < profiles.size
      and profiles[at].subject == subject
      and profiles[at].traits == traits_at(subjects[subject], time)
  }
}

// Of a subject's profiles that have begun by `time`, the last in the list has its traits then.
pub proof fn latest_profiles_are_current(
  latest: [Size],
  profiles: [Profile],
  subjects: [Subject],
  design: Design,
  time: Int,
) {
  require are_profiles_of(profiles, subjects), latest.size == subjects.size
  require every subject in subjects { is_usable(subject, subjects[0], design) }
  require every subject, at in latest {
    at < profiles.size and profiles[at].subject == subject and profiles[at].since <= time
  }

  require every at, profile in profiles {
    profile.subject < latest.size and (profile.since > time or at <= latest[profile.subject])
  }

  claim are_current(latest, profiles, subjects, time)
}

pub proof fn pool_has_the_candidates(
  pool: Pool,
  flags: [Int],
  order: [Size],
  latest: [Size],
  profiles: [Profile],
  subjects: [Subject],
  design: Design,
  case: Case,
) {
  require is_ordering(order, profiles.size), are_current(latest, profiles, subjects, case.time)
  require every profile in profiles { profile.subject < subjects.size }
  require every slot, at in order {
    at < profiles.size
      and is_member(pool.runs, flags, slot)
        == (latest[profiles[at].subject] == at
          and is_candidate(subjects, design, case, profiles[at].subject))
  }

  claim members_before(pool.runs, flags, profiles.size) == count_candidates(subjects, design, case)

  counts_agree(
    order,
    profiles.size,
    slot => is_member(pool.runs, flags, slot),
    at => is_latest_of_one(
      at,
      latest,
      profiles,
      subjects.size,
      subject => is_candidate(subjects, design, case, subject),
    ),
  )

  each_subject_counts_once(
    latest,
    profiles,
    subjects.size,
    subject => is_candidate(subjects, design, case, subject),
  )
}

// Whether this is the latest profile of a subject below `limit` that passes.
spec fn is_latest_of_one(
  at: Int,
  latest: [Size],
  profiles: [Profile],
  limit: Int,
  passes: fn(Int) -> Bool,
) -> Bool {
  profiles.get(at) is some(profile)
    and profile.subject < min(limit, latest.size)
    and latest[profile.subject] == at
    and passes(profile.subject)
}

proof fn each_subject_counts_once(
  latest: [Size],
  profiles: [Profile],
  limit: Int,
  passes: fn(Int) -> Bool,
) {
  require 0 <= limit <= latest.size
  require every subject, at in latest { at < profiles.size and profiles[at].subject == subject }
  claim range_list(0, profiles.size)
      .count(at => is_latest_of_one(at, latest, profiles, limit, passes))
    == range_list(0, limit).count(passes)
  decreases limit

  if limit > 0 {
    each_subject_counts_once(latest, profiles, limit - 1, passes)
    count_differs_at(
      range_list(0, profiles.size),
      latest[limit - 1],
      at => is_latest_of_one(at, latest, profiles, limit, passes),
      at => is_latest_of_one(at, latest, profiles, limit - 1, passes),
    )
  }
}

proof fn counts_agree(
  order: [Size],
  size: Int,
  by_slot: fn(Int) -> Bool,
  by_profile: fn(Int) -> Bool,
) {
  require is_ordering(order, size)
  require every slot, profile in order { by_slot(slot) == by_profile(profile) }
  claim range_list(0, size).count(by_slot) == range_list(0, size).count(by_profile)

  prove range_list(0, size).count(by_slot) == order.map(each => Int(each)).count(by_profile)
}
