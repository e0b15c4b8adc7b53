// Lists the traits that subjects have over time. A subject has a profile for its own traits, and
// one for each of its changes.

import ./study { Change, Subject }

// A precondition names this. If it made the call itself, no importer could say `must not panic`.
pub const start_of_time = Int.min_value()

pub data Traits { labels: [Text], measures: [Int] }

// The subject has these traits from `since` until its next profile in the list begins.
pub data Profile { subject: Size, since: Int, traits: Traits }

// Returns each subject's own profile in order of position, and then those of all the changes in
// order of time. So the order in which a subject lists its changes makes no difference.
pub fn profiles_of(subjects: [Subject]) -> List<Profile> {
  claim are_profiles_of(result, subjects)

  var changed = List<Profile>()
  for position, subject in subjects {
    invariant every done in 0..position { has_changes(changed, done, subjects[done].changes) }

    for change in subject.changes {
      invariant every profile in changed { comes_from_a_change(profile, subjects) }

      traits = Traits { labels: change.labels, measures: change.measures }
      changed.push(Profile { subject: position, since: change.time, traits })
    }
  }

  changed.sort_by_int(profile => profile.since)

  // A change at the earliest possible time still takes over, since it's later in the list.
  var all = List.filled_by(subjects.size, position => Profile {
    subject: position,
    since: start_of_time,
    traits: Traits { labels: subjects[position].labels, measures: subjects[position].measures },
  })

  all.append(changed)
  all
}

// The claims above are written in these terms.

pub spec fn are_profiles_of(profiles: [Profile], subjects: [Subject]) -> Bool {
  subjects.size <= profiles.size
    and (every position, subject in subjects {
      profiles[position].subject == position
        and profiles[position].since == start_of_time
        and profiles[position].traits
          == Traits { labels: subject.labels, measures: subject.measures }
        and has_changes(profiles[subjects.size..], position, subject.changes)
    })
    and (every profile in profiles[subjects.size..] { comes_from_a_change(profile, subjects) })
    and every i in 0..profiles.size {
      every j in 0..i { profiles[j].since <= profiles[i].since }
    }
}

spec fn comes_from_a_change(profile: Profile, subjects: [Subject]) -> Bool {
  profile.subject < subjects.size and any change in subjects[profile.subject].changes {
    change.time == profile.since
      and profile.traits == Traits { labels: change.labels, measures: change.measures }
  }
}

spec fn has_changes(profiles: [Profile], subject: Int, changes: [Change]) -> Bool {
  every change in changes {
    any profile in profiles { profile.subject == subject and profile.since == change.time }
  }
}
