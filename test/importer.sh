#!/bin/sh
# Checks that a program under `must not panic` can call the package. Our own proofs don't show that:
# they can pass while a precondition that calls a function stops an importer's.
set -eu

package=$PWD
program=$(mktemp -d)
trap 'rm -rf "$program"' EXIT
cd "$program"

stet new . tool empty
stet add "$package" local/riskset
rm -f src/main.tests
cat > src/main.stet <<'END'
must not panic

import local/riskset { Design, MatchedSet, Sample, Subject }

fn main() {
  _ = riskset.sample([], Design { controls_per_case: 1 }, 1)

  // A program that was written before a sample had its counts still has to build.
  _ = Sample { sets: [], chosen: [], chances: [] }

  // So does one that was written before traits could change.
  _ = Subject { periods: [], events: [], labels: [], measures: [] }
  _ = MatchedSet { time: 0, case: 0, controls: [], candidates: 0, is_short: true }

  // So does one that was written before unmatched events could be dropped.
  _ = Design { controls_per_case: 1, tolerances: [], unobserved_events: :refuse, repeat_events: :skip }
  _ = Sample { sets: [], chosen: [], chances: [], skipped_repeats: 0, subjects_without_chance: 0 }

  // So does one that was written before censored events were counted.
  _ = Sample {
    sets: [],
    chosen: [],
    chances: [],
    skipped_repeats: 0,
    subjects_without_chance: 0,
    dropped_events: [],
  }
}
END

stet prove --thorough
