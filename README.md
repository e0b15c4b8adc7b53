# riskset
Finding out why machines fail or subscribers leave can mean costly digging into each history. This package tells you which few histories to dig into. For each failure or departure (a *case*), it draws *controls*: similar subjects that were still at risk at that moment. This is known as risk-set sampling, or a nested case-control design.

You give it each subject's periods under observation, event times and traits. It returns a *set* for each case, with controls drawn from the *candidates* that were at risk and matched it. It also returns a weight for each subject that it chose, and every subject's chance of being chosen.

## Drawing a sample
Add the package to a Stet program with `stet add PATH_TO_THIS_FOLDER local/riskset`. Put this in the program's src/main.stet, and run it with `stet run src/main.stet`.

```stet
import local/riskset { Change, Design, Period, Subject }

fn main() {
  year: List<Period> = [Period { from: 1, through: 365 }]
  subjects = [
    Subject { periods: year, events: [40, 300], labels: ["north"], measures: [50] },
    Subject { periods: year, events: [200], labels: ["north"], measures: [52] },
    Subject { periods: year, labels: ["north"], measures: [47] },
    Subject { periods: year, labels: ["north"], measures: [45] },
    // This one moves north on day 100, so it can be a control on day 200 but not on day 40.
    Subject {
      periods: year,
      labels: ["south"],
      measures: [50],
      changes: [Change { time: 100, labels: ["north"], measures: [53] }],
    },
  ]

  // Draw two controls with the case's label, and a measure within 5 of the case's.
  design = Design { controls_per_case: 2, tolerances: [5] }
  sample = riskset.sample(subjects, design, seed: 1)

  for set in sample.sets {
    Console.print("day {set.time}: case {set.case}, with {set.labels} and {set.measures}")
    Console.print("  controls {set.controls}, short: {set.is_short}")
  }

  for chosen in sample.chosen {
    Console.print("examine {chosen.subject}, with weight {chosen.weight.to_fixed(2)}")
  }

  Console.print("repeat events that got no set: {sample.skipped_repeats}")
  Console.print("subjects that no weight stands for: {sample.subjects_without_chance}")
}
```

It prints this:

```text
day 40: case 0, with ["north"] and [50]
  controls [2, 3], short: false
day 200: case 1, with ["north"] and [52]
  controls [2, 4], short: false
examine 0, with weight 1.00
examine 1, with weight 1.00
examine 2, with weight 1.00
examine 3, with weight 1.50
examine 4, with weight 1.00
repeat events that got no set: 1
subjects that no weight stands for: 0
```

The demo is a larger example, which uses the weights to estimate a share of a whole fleet of 20,000 pumps. To run it, use `stet run demo/main.stet` in this folder.

## Before you dig
A sample can follow every rule and still mislead you, so read these warnings before you spend time on its histories.

### What can bias the sets
**A change at the very time of an event counts.** So if the event caused it, as when a plan becomes "cancelled", date it after the event. Otherwise the case is matched on what happened to it, and gets the wrong controls or none.

**Including repeats can make a risk look larger than it is, and so can ties.** In simulations of a trait that doubles the rate of failure, the sets put the ratio at 2.0 with first events and few ties.
- With `repeat_events: :include`, at 1.5 events a subject, they put it at **3.3**. Those that have failed go on being cases, but are never controls.
- With many ties, where over a tenth of the subjects left each month, they put it at **2.25**. Use the finest times that you have.

**Censored events get no sets.** If `censored_events` is more than you expect, check that your periods don't end just before their events.

### What the weights leave out
No weight stands for a subject whose chance is 0, so **weighted totals leave those subjects out.** Check `subjects_without_chance` before you rely on one, since tight matching can leave out much of a population.

**Weighted rates and shares describe only the subjects with a chance.** Those left out mostly never failed, so **a weighted failure rate can be far too high,** whether you keep or drop unmatched events. Of 6,000 tightly matched pumps, 12% failed, but the weights made that 53% with `:keep` and 42% with `:drop`. Work out a failure rate from your own data. The sets' own ratio doesn't suffer from this, since it compares each case with its own controls and uses no weights.

**With `unmatched_events: :drop`, weighted totals understate the number of failures,** since no weight stands for a failed subject whose chance is 0. Those are the ones that nobody resembles, so the rest may not be typical either. Count failures from your own data, or keep unmatched events if you need such totals.

### What can redraw the controls
**Adding a change, even one that's later than every set, can redraw many controls.** So can a change that only restates a subject's traits. Save the sample before you start digging.

## What you supply
Subjects are referred to by their positions in your list. Times and measures are whole numbers in any unit, such as days since installation or tenths of a degree.

| Field | Meaning |
|-|-|
| `Subject.periods` | When it was under observation. **Both ends are included,** so the `(start, stop]` of survival software is `from: start + 1, through: stop`. Periods can overlap, have gaps and be in any order. |
| `Subject.events` | When it failed or departed. List them all, in any order. The earliest is its *first event*, whether or not it was observed. Every other is a *repeat*, including a second listing of the same time. |
| `Subject.labels` | Traits that a control has to share with its case, spelled exactly the same. Every subject needs the same number of them. |
| `Subject.measures` | Traits in which a control has to be near its case, one for each tolerance. |
| `Subject.changes` | How its traits change, in any order. Each `Change` has a `time`, and **all** of the `labels` and `measures` that the subject has from then on. |
| `Design.controls_per_case` | How many controls to draw, at least 1. |
| `Design.tolerances` | For each measure, the greatest difference allowed, which can be 0. |
| `Design.unobserved_events` | What to do about an event outside all of its subject's periods. The default is `:refuse`. With `:censor` it gets no set and is counted in `censored_events`, but still ends the subject's time at risk. This applies to repeats too. |
| `Design.repeat_events` | What to do about repeats. The default is `:skip`: only first events get sets, just as if you had listed only those. With `:include` every observed event gets a set, which **can overstate a risk** (see [Before you dig](#before-you-dig)). |
| `Design.unmatched_events` | What to do about an event that's due a set but has no candidates. The default is `:keep`: it gets a set with no controls, and its history is listed. With `:drop` it gets no set, and **weighted totals understate the number of failures** (see [Before you dig](#before-you-dig)). |

### Who is at risk, and who matches
A subject is at risk while it's under observation and *before* its first event. So one that fails later can be a control, and two that fail at the same time can't be each other's. To treat a repaired machine as new, enter each of its runs as a separate subject.

A set compares the traits that its case had at the set's time with those that each other subject had then. Those are the traits of a subject's latest change at or before that time, or its own if it has none yet. Measures aren't interpolated. A change takes effect even in a gap or outside all periods, but never puts a subject at risk. However often a subject changes, it's one subject, with one position, one chance and one weight.

### Dropping unmatched events
A set with no controls tells you nothing about a ratio, so you can save digging into its case with `unmatched_events: :drop`. You get the same sets as before from a seed, less those with no controls, and `dropped_events` lists the events for you to report. A short set that has a control stays. A dropped first event still ends its subject's time at risk, and a repeat doesn't take its place.

A dropped event doesn't make its subject a case, so that subject is left off `chosen`, and its chance is 0. The exception is one that another set involves. If it was a candidate for earlier sets, it has the chance that those give it, and is listed if it was drawn. If another of its events has a set, its chance is 1.

### What it refuses
`sample` fails with `InvalidSubject { subject, reason }` for a period that ends before it starts, a wrong number of labels or measures, or a refused event. It also fails for a change with a wrong number of labels or measures, even if no set would use it, and for two changes of one subject at the same time that give different traits. Those reasons give the change's time. Building a `Design` with no controls or a negative tolerance panics in your own code, so check numbers from outside first.

## What you get
| Field | Meaning |
|-|-|
| `sets` | For each event that gets a set, in order of time: its `time`, `case` and `controls`, how many `candidates` there were, `is_short`, and the `labels` and `measures` that the case had then. A short set has all of its candidates, which may be none unless you drop unmatched events. |
| `chosen` | Each `subject` whose history you need, once, with a `weight` of 1 over its chance. |
| `chances` | Every subject's overall chance of being chosen. |
| `skipped_repeats` | How many observed events got no set because they were repeats. It's 0 if the design includes them. |
| `subjects_without_chance` | How many subjects have a chance of 0, because they were neither a case nor a candidate for any set. |
| `dropped_events` | The `time` and `subject` of each unmatched event that was dropped, in the order that sets have. It's empty if the design keeps them. Skipped repeats and censored events were never due a set, so they aren't here. |
| `censored_events` | How many listed events were outside all of their subject's periods. First events and repeats both count, once for each listing. It's 0 if the design refuses them. |

If you take one of these records apart with a pattern, end it with `..`, and if you `match` on a `reason`, give it an `else`. Then it still builds when a field or a reason is added.

Each set is drawn independently, so a subject can be a control more than once. A case's chance is 1. Anyone else's is `1 - ∏(1 - controls / candidates)`, over the sets for which it was a candidate (Samuelsen, 1997). The weights let you reuse the chosen subjects outside their own sets.

## How long it takes
With a million subjects and 50,000 cases, a call takes about this long. Here a tight tolerance is a tenth of its measure's range, and a loose one is three tenths.

| Matching on | Seconds |
|-|-|
| Labels, and up to one measure | 1 to 3 |
| Two or three tight measures | 5 to 10 |
| Three to five loose measures, with 800 subjects at risk at a time | 10 |
| Two, three or five loose measures, with a quarter of the subjects at risk at a time | 15, 40 or 65 |
| Six to ten yes/no measures matched exactly, or six to eight counts or amounts that are mostly 0 | 1 to 3 |
| Ten normally distributed measures, each matched to within a standard deviation | About 125 |

You needn't sort the subjects first, however many of them share their measures.

With 200,000 subjects that have ten changes each and 10,000 cases, matched on a label and a measure, a call takes 2 to 3 seconds. On three loose measures it takes about 20. One subject with 100,000 changes takes well under a second.

## What's proved
For every input, `sample` finishes without a panic, unless it runs out of memory. It refuses all input that has one of the problems listed under [What it refuses](#what-it-refuses), and no other. A refusal names the first such subject, and a problem that it really has. For all other input, whether repeats are skipped or included, and unmatched events kept or dropped:

**The sets**
- Every control was under observation and event-free at its case's time, and meets the matching rules by the traits that both had then. Nobody is in a set twice, or is their own control.
- `candidates` is exactly the number of subjects that qualify, including those that fail later. Each counts once, however often it changes.
- A set reports the labels and measures that its case had at its time.
- A change has no say in who qualifies for an earlier set. One that only restates a subject's traits has no say in who qualifies for any.
- A set has as many controls as you asked for, unless there are too few candidates. Then, and only then, it's marked short, and it has all of them.
- By default, each observed first event is due a set, and nobody is a case twice. With `:include`, every observed event is due one.
- An event that's due a set has exactly one, or else is listed once in `dropped_events`. There are no other sets or dropped events. Both lists are in order of time, and then of subject.
- With `:keep`, nothing is dropped. With `:drop`, no dropped event had a candidate, every set has a control, and the sets are exactly those with controls that the same seed gives with `:keep`.
- The sets, `skipped_repeats`, `dropped_events` and `censored_events` add up to the number of events that you listed. With `:include`, none are skipped.
- `censored_events` is exactly the number of listed events outside all of their subject's periods, and is 0 with `:refuse`. So the other three counts add up to the number of observed events.
- `chosen` lists each subject that's in a set once, and nobody else.

**The chances and weights**
- Every subject has one chance, from 0 to 1. That of a set's case is exactly 1.
- Anyone else's is 0 if it was never a candidate, and above 0 if it ever was. That goes for a subject whose events were dropped, too.
- That chance is what the formula above gives. It can differ from the formula, worked out in floats, by at most 1e-13 for each set for which the subject was a candidate.
- Nobody whose chance is 0 is chosen. Each weight is 1 over its subject's chance, and is finite and at least 1.
- `subjects_without_chance` is exactly the number whose chance is 0, and the number that are neither a case nor a candidate of any set.

`sample` can't read a clock, a file or anything else but its arguments, which the compiler checks. So the same arguments give the same sample.

### Where the proofs stop
- The formula is a subject's real chance only if the draws are fair and independent, and that's only tested.
- The proofs say who qualifies, but not which of them a seed draws.
- The proofs rely on the claims of Stet's own libraries. Some of those are assumed, not proved, and `stet prove` says how many.
- Every recursion has a proved limit on its depth, but your program has to leave the call that much stack.

## What's only tested
Tests check each of these, but no proof covers them.
- The draws are fair and independent. Tests count how often each choice of controls comes up for two cases, how often each part of a pool of 80,000 is drawn from, and how often each subject is chosen over many seeds, with 1, 2, 3, 5 and 9 controls per case. For subjects that change, and those whose events are dropped, they count that with 1.
- A candidate of a short set has a chance of exactly 1, and not just within rounding of it.
- Skipping repeats gives exactly the sets, chosen subjects and chances that listing only first events would, down to the controls that a seed draws.
- The default gives a sound ratio from a whole failure log, which one simulation of 20,000 machines checks.
- Listing changes of plan gives a sound ratio, which one simulation of 30,000 subscribers checks.
- A change that only restates leaves the chances the same to within 1e-12, comparing two samples.
- Dropping leaves every other subject's chance exactly as it was, and not just within rounding of it.
- Reordering the subjects doesn't change their chances, and reordering a subject's changes doesn't change the sample.
- With one measure or none, a seed gives the same sample after a change to this package, which the demo and eight recorded samples check. With two or more, another version of the package may draw other controls, from the same candidates.
- Each refusal has the right words.
- A program that has `must not panic` can call the package, and can leave out every field that has a default (test/importer.sh).
- The example above prints what's shown (test/readme.sh).

The sets and chances are also compared with a slow model, on up to 80,000 subjects, and test/large.stet checks some of them by brute force on a million, and on 200,000 with ten changes each. test/speed.stet checks that long histories, many changes, many dropped events and subjects that aren't at risk don't make a call slow, and test/ties.stet does the same for measures that most subjects share. Smaller studies check that sorting the subjects first saves little work. Nothing checks the exact times above.
