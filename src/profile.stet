// Lists the traits that subjects have over time. A subject has a profile for its own traits, and
// one for each of its changes.

import ./study { Subject }

pub data Traits { labels: [Text], measures: [Int] }

// The subject has these traits from `since` until its next profile in the list begins.
pub data Profile { subject: Size, since: Int, traits: Traits }

// Returns each subject's own profile in order of position, and then those of all the changes in
// order of time. So the order in which a subject lists its changes makes no difference.
pub fn profiles_of(subjects: [Subject]) -> List<Profile> {
  var changed = List<Profile>()
  for position, subject in subjects {
    for change in subject.changes {
      traits = Traits { labels: change.labels, measures: change.measures }
      changed.push(Profile { subject: position, since: change.time, traits })
    }
  }

  changed.sort_by_int(profile => profile.since)

  // A change at the earliest possible time still takes over, since it's later in the list.
  var all = List.filled_by(subjects.size, position => Profile {
    subject: position,
    since: Int.min_value(),
    traits: Traits { labels: subjects[position].labels, measures: subjects[position].measures },
  })

  all.append(changed)
  all
}
