// Checks that studies which should take about a second don't take minutes. The limit is on CPU
// time, so the scripts that run beside this one don't count against it.

import riskset { Design, Period, Subject }
import tasks

const limit = 10s

fn is_quick(name: Str, subjects: [Subject], design: Design, set_count: Size) -> Bool {
  start = Clock.monotonic()
  sets = tasks.isolated(limits: tasks.Limits { cpu: :total(limit) }, () => {
    riskset.sample(subjects, design, 1).sets.size
  }) catch tasks.StopReport(_) {
    Log.line("{name}: stopped after {limit}")
    return false
  }

  Console.print("{name}: {sets} sets in {Clock.monotonic() - start}")
  sets == set_count
}

// A machine is watched during each of its runs, and one run in five ends in a fault.
fn long_history_is_quick() -> Bool {
  machine = Subject {
    periods: List.filled_by(500_000, run => Period { from: 10 * run, through: 10 * run + 5 }),
    events: List.filled_by(100_000, fault => 50 * fault + 5),
  }

  is_quick("a long history", [machine], Design { controls_per_case: 5 }, 100_000)
}

fn main() -> u8 {
  if long_history_is_quick() { 0 } else { 1 }
}
