// Lists the traits that subjects have over time. A subject has a profile for its own traits, and
// one for each of its changes.

import ./rules { changes_agree, is_in_force, traits_at }
import ./study { Change, Subject }

pub data Traits { labels: [Text], measures: [Int] }

// The subject has these traits from `since` until its next profile in the list begins.
pub data Profile { subject: Size, since: Int, traits: Traits }

// Returns each subject's own profile in order of position, and then those of all the changes in
// order of time. So the order in which a subject lists its changes makes no difference.
pub fn profiles_of(subjects: [Subject]) -> List<Profile> {
  claim are_profiles_of(result, subjects)

  var changed = List<Profile>()
  for position, subject in subjects {
    invariant every profile in changed { comes_from_a_change(profile, subjects) }
    invariant every done in 0..position { has_changes(changed, done, subjects[done].changes) }

    for at, change in subject.changes {
      invariant every profile in changed { comes_from_a_change(profile, subjects) }
      invariant every done in 0..position { has_changes(changed, done, subjects[done].changes) }
      invariant has_changes(changed, position, subject.changes[..at])

      traits = Traits { labels: change.labels, measures: change.measures }
      changed.push(Profile { subject: position, since: change.time, traits })
    }
  }

  changed.sort_by_int(profile => profile.since)

  // A change at the earliest possible time still takes over, since it's later in the list.
  var all = List.filled_by(subjects.size, position => Profile {
    subject: position,
    since: Int.min_value(),
    traits: Traits { labels: subjects[position].labels, measures: subjects[position].measures },
  })

  all.append(changed)
  all
}

// The claims above are written in these terms.

pub spec fn are_profiles_of(profiles: [Profile], subjects: [Subject]) -> Bool {
  subjects.size <= profiles.size
    and (every position, subject in subjects {
      profiles[position].subject == position
        and profiles[position].since == Int.min_value()
        and profiles[position].traits
          == Traits { labels: subject.labels, measures: subject.measures }
        and has_changes(profiles[subjects.size..], position, subject.changes)
    })
    and (every profile in profiles[subjects.size..] { comes_from_a_change(profile, subjects) })
    and every i in 0..profiles.size {
      every j in 0..i { profiles[j].since <= profiles[i].since }
    }
}

spec fn comes_from_a_change(profile: Profile, subjects: [Subject]) -> Bool {
  profile.subject < subjects.size and any change in subjects[profile.subject].changes {
    change.time == profile.since
      and profile.traits == Traits { labels: change.labels, measures: change.measures }
  }
}

spec fn has_changes(profiles: [Profile], subject: Int, changes: [Change]) -> Bool {
  every change in changes {
    any profile in profiles { profile.subject == subject and profile.since == change.time }
  }
}

// Of a subject's profiles that have begun by `time`, the last in the list has its traits then.
pub proof fn last_profile_has_the_traits(
  profiles: [Profile],
  subjects: [Subject],
  at: Int,
  time: Int,
) {
  require are_profiles_of(profiles, subjects), 0 <= at < profiles.size, profiles[at].since <= time
  require profiles[at].subject < subjects.size,
    changes_agree(subjects[profiles[at].subject].changes)
  require every later in at + 1..profiles.size {
    profiles[later].subject != profiles[at].subject or profiles[later].since > time
  }

  claim profiles[at].traits == traits_at(subjects[profiles[at].subject], time)

  subject = subjects[profiles[at].subject]
  unfold traits_at(subject, time)
  if at < subjects.size {
    prove every change in subject.changes { change.time > time }
  } else {
    prove comes_from_a_change(profiles[at], subjects)
    prove every change in subject.changes { not (profiles[at].since < change.time <= time) }
    prove any change in subject.changes { is_in_force(change, subject.changes, time) }
  }
}
