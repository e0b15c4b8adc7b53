# riskset
Finding out why machines fail or subscribers leave can mean costly digging into each history. This package tells you which few histories to dig into. For each failure or departure (a *case*), it draws *controls*: similar subjects that were still at risk at that moment. This is known as risk-set sampling, or a nested case-control design.

Add it to a Stet program with `stet add PATH_TO_THIS_FOLDER local/riskset`, and then:

```stet
import local/riskset { Design, Period, Subject }

fn main() {
  year: List<Period> = [Period { from: 1, through: 365 }]
  subjects = [
    Subject { periods: year, events: [40], labels: ["north"], measures: [50] },
    Subject { periods: year, events: [200], labels: ["north"], measures: [52] },
    Subject { periods: year, labels: ["north"], measures: [47] },
    Subject { periods: year, labels: ["north"], measures: [45] },
    Subject { periods: year, labels: ["south"], measures: [50] },
  ]

  // Draw two controls with the case's label, and a measure within 5 of the case's.
  design = Design { controls_per_case: 2, tolerances: [5] }
  sample = riskset.sample(subjects, design, seed: 1)

  for set in sample.sets {
    Console.print("day {set.time}: case {set.case}, controls {set.controls}, short: {set.is_short}")
  }

  for chosen in sample.chosen {
    Console.print("examine {chosen.subject}, with weight {chosen.weight.to_fixed(2)}")
  }
}
```

demo/main.stet is a larger example, which uses the weights to estimate a share of a whole fleet.

## What you supply
Subjects are referred to by their positions in your list. Times and measures are whole numbers in any unit, such as days since installation or tenths of a degree.

| Field | Meaning |
|-|-|
| `Subject.periods` | When it was under observation. **Both ends are included,** so the `(start, stop]` of survival software is `from: start + 1, through: stop`. Periods can overlap, have gaps and be in any order. |
| `Subject.events` | When it failed or departed. Each event gets a set. To study only first events, as is usual, list only those. |
| `Subject.labels` | Traits that a control has to share with its case, spelled exactly the same. Every subject needs the same number of them. |
| `Subject.measures` | Traits in which a control has to be near its case, one for each tolerance. |
| `Design.controls_per_case` | How many controls to draw, at least 1. |
| `Design.tolerances` | For each measure, the greatest difference allowed, which can be 0. |
| `Design.unobserved_events` | What to do about an event outside all of its subject's periods. The default is `:refuse`. With `:censor` it gets no set, but still ends the subject's time at risk. |

A subject is at risk while it's under observation and *before* its first event. So one that fails later can be a control, and two that fail at the same time can't be each other's. To treat a repaired machine as new, enter each of its runs as a separate subject.

`sample` fails with `InvalidSubject { subject, reason }` for a period that ends before it starts, a wrong number of labels or measures, or a refused event.

## What you get
| Field | Meaning |
|-|-|
| `sets` | For each event, in order of time: its `time`, `case` and `controls`, how many `candidates` there were, and `is_short`. A short set has all of its candidates, which may be none. |
| `chosen` | Each `subject` whose history you need, once, with a `weight` of 1 over its chance. |
| `chances` | Every subject's overall chance of being chosen. |

Each set is drawn independently, so a subject can be a control more than once. A case's chance is 1. Anyone else's is `1 - ∏(1 - controls / candidates)`, over the sets for which it was a candidate (Samuelsen, 1997). The weights let you reuse the chosen subjects outside their own sets. They can't stand for a subject whose chance is 0, so count those if your matching is tight.

With a million subjects and 50,000 cases, a call takes about 1 to 3 seconds when matching on labels and up to one measure, and 5 to 10 seconds with two or three measures.

## What's proved
For every input, if `sample` returns:
- Every control was under observation and event-free at its case's time, and meets the matching rules. Nobody is in a set twice, or is their own control.
- `candidates` is exactly the number of subjects that qualify, including those that fail later.
- A set has as many controls as you asked for, unless there are too few candidates. Then, and only then, it's marked short, and it has all of them.
- Every observed event has exactly one set, and there are no other sets.
- `chosen` lists each subject that's in a set once, and nobody else.

It's also proved that `sample` refuses all input that has one of the problems listed above, and no other.

## What's only tested
- The chances and weights, against a slow model and against how often each subject is chosen over many seeds.
- That each candidate is equally likely to be drawn, and that the same seed gives the same sample.
- The order of the sets, and which subject and reason a refusal names.
- That a call finishes without a panic. Some indexes and sums inside the package are checked at run time.
