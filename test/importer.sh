#!/bin/sh
# Checks two things that only a separate program shows.
# - One under `must not panic` can call the package. Our own proofs can pass while a precondition
#   that calls a function stops an importer's.
# - A caller can leave out every field that has a default. So a new field needs one, and doesn't go
#   in the program below.
set -eu

package=$PWD
program=$(mktemp -d)
trap 'rm -rf "$program"' EXIT
cd "$program"

stet new . tool empty
stet add "$package" local/riskset
rm -f src/main.tests
cat > src/main.stet <<'END'
must not panic

import local/riskset { Change, Design, MatchedSet, Sample, Subject }

fn main() {
  _ = riskset.sample([], Design { controls_per_case: 1 }, 1)

  _ = Subject { periods: [] }
  _ = Change { time: 0 }
  _ = Design { controls_per_case: 1 }
  _ = MatchedSet { time: 0, case: 0, controls: [], candidates: 0, is_short: true }
  _ = Sample { sets: [], chosen: [], chances: [] }
}
END

stet prove --thorough
