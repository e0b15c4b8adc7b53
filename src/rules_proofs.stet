// What must never follow from the rule for changes. A set's candidates depend on a subject's
// changes only through `traits_at`, so whatever leaves that alone leaves the candidates alone too.

part of rules

// No change has any say in the traits at an earlier time.
pub proof fn later_change_has_no_say(before: Subject, after: Subject, at: Int, time: Int) {
  require adds_a_change(before, after, at), after.changes[at].time > time
  claim traits_at(after, time) == traits_at(before, time)

  traits_come_from_the_latest(before, time)
}

// A change to the traits that a subject already has alters its traits at no time.
pub proof fn restating_alters_nothing(before: Subject, after: Subject, at: Int, time: Int) {
  require adds_a_change(before, after, at)
  require gives(after.changes[at], traits_at(before, after.changes[at].time))
  claim traits_at(after, time) == traits_at(before, time)

  traits_come_from_the_latest(before, time)
  traits_come_from_the_latest(after, time)
}

// Whether `after` has the traits and changes of `before`, and one more change that's listed at
// `at`.
spec fn adds_a_change(before: Subject, after: Subject, at: Int) -> Bool {
  0 <= at < after.changes.size
    and before.changes == after.changes.without(at)
    and before.labels == after.labels
    and before.measures == after.measures
    and changes_agree(after.changes)
}

spec fn gives(change: Change, traits: Traits) -> Bool {
  change.labels == traits.labels and change.measures == traits.measures
}

// A subject only has its own traits before its earliest change.
proof fn traits_come_from_the_latest(subject: Subject, time: Int) {
  claim if subject.changes.any(change => change.time <= time) {
    any change in subject.changes {
      is_in_force(change, subject.changes, time) and gives(change, traits_at(subject, time))
    }
  } else {
    traits_at(subject, time) == Traits { labels: subject.labels, measures: subject.measures }
  }

  unfold traits_at(subject, time)
  if subject.changes.filter(change => change.time <= time).max_by(change => change.time)
      is some(latest) {
    prove is_in_force(latest, subject.changes, time)
  }
}
