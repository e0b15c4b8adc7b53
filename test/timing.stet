// Runs a study under a limit on CPU time, so the scripts that run beside it don't count against it.

import riskset { Design, Sample, Subject }
import tasks

pub fn sample_within(limit: Duration, name: Str, subjects: [Subject], design: Design) -> Sample? {
  start = Clock.monotonic()
  sample = tasks.isolated(limits: tasks.Limits { cpu: :total(limit) }, () => {
    riskset.sample(subjects, design, 1)
  }) catch tasks.StopReport(_) {
    Log.line("{name}: stopped after {limit}")
    return none
  }

  Console.print("{name}: {sample.sets.size} sets in {Clock.monotonic() - start}")
  sample
}

pub fn is_quick(
  name: Str,
  subjects: [Subject],
  design: Design,
  set_count: Size,
  limit: Duration = 10s,
) -> Bool {
  sample_within(limit, name, subjects, design) is some(sample) and sample.sets.size == set_count
}
