# Reviews

## 2027-01-09, at 543291c
One bug was found, which is in speed. No wrong set, chance, weight or count was found.

### Bug: exact matching on several yes/no measures takes minutes
**Input.** A million subjects and 50,000 cases, matched on six yes/no traits that one subject in twenty has, such as past repairs or diagnoses. They're given as measures of 0 or 1 with a tolerance of 0, which README.md allows.

```stet
var rng = random.new(1)
subjects = List.filled_by(1_000_000, position => {
  flags = List.filled_by(6, _ => Int(rng.below(20) == 0))
  Subject {
    periods: [Period { from: 0, through: 1000 }],
    events: if position % 20 == 0 { [rng.below(1000)] } else { [] },
    measures: flags,
  }
})

design = Design { controls_per_case: 5, tolerances: [0, 0, 0, 0, 0, 0] }
sample = riskset.sample(subjects, design, seed: 1)
```

**The right answer** takes a few seconds. The same traits given as labels, `flags.map(flag => "{flag}")`, are the same matching rule, and take 0.7 s for the same number of sets and of candidates. README.md gives 5 to 10 s for two or three tight measures, and doesn't warn of this. The times that NOTES.md accepts are for loose matching, and this is exact.

**What it did.** It took 55 s in a build by `stet build`. It's worse with more such traits, and with staggered periods, as in these runs, where about a quarter of the subjects are at risk at a time:

| Subjects | Cases | Traits | As measures | As labels |
|-|-|-|-|-|
| 1,000,000 | 50,000 | 4 | 9 s | not run |
| 1,000,000 | 50,000 | 5 | 35 s | not run |
| 1,000,000 | 50,000 | 6 | 83 s | 1.6 s |
| 1,000,000 | 50,000 | 10 | **485 s**, beside other work | 1.7 s |
| 200,000 | 10,000 | 10 | 28 s | 0.3 s |

Six traits take 28 s if one subject in five has each, and 18 s if half do.

### For the owner to decide
README.md or NOTES.md gives each of these rules, so they aren't counted as bugs.
1. **A dropped event's subject can still be on the list of histories,** though the ticket says that it's left off. This is the open question in NOTES.md. In a fleet of 6,000 pumps like the ticket's, 285 events were dropped, and 20 of their subjects were still listed, as controls of earlier sets. Those sets need them, so the present rule looks right.
2. **With `:drop`, a weighted count of failures can also be far too high,** though README.md only warns that it's too low. Subjects 0 and 1 are observed from 1 through 100, and fail at 10 and 90. Nine more are observed from 1 through 50. With one control, the event at 90 is dropped, but subject 1 has a chance of 1/10 from the set at 10. Seed 9 draws it, and the weights count 11 failures where there were 2. Seeds 0 to 8 count 1. That's right on average, and `subjects_without_chance` is 0.
3. **A change dated after every set redraws many controls.** With 20,000 pumps and 501 sets, one such change put 88 new histories on a list of 2,341, from the same seed. With 200 such changes, 1,390 were new. Someone who updates their data and runs it again, after digging has begun, would lose much of that work. Only NOTES.md warned of it, and README.md now does too.
4. **Censored events aren't counted in the sample.** With `:censor`, a subject that's observed from 1 through 100 and fails at 101 is in no count of events, and can be a control like any other. So if a whole export's periods end a day before their events, its failures get no sets, and nothing says why.

### What was tried
All of it was through a separate program that adds the package with `stet add`.
- README.md's example builds, and its answers are right.
- 60,000 random studies of up to 700 subjects agreed with a newly written brute-force model, in 428,191 sets. They had many ties, gaps, overlaps, empty studies, repeated changes, odd labels, censoring and both choices for repeats and for unmatched events. Times, measures, tolerances, seeds and the number of controls went to the limits of an Int.
- In those studies, dropping gave the same sets as keeping, less the empty ones. Reversing a subject's periods, events and changes altered nothing, and skipping repeats was the same as listing only first events.
- Over 4,000 consecutive seeds, with dropping, each of 6,000 pumps was chosen as often as its chance says.
- One measure, three tight ones, and two, three or five loose ones took about as long as README.md says. Half a million ties, very uneven labels, half a million changes of one subject, and taking every candidate as a control each took under 3 s. Three measures with long tails or with a code for "missing" took 3 and 11 s.

### What README.md calls proved
Each rule there has a claim that says as much. README.md said that just one claim of Stet's libraries is assumed, but `stet prove` reports 141, so that's corrected.

## 2027-01-09, at a830f57
This review looked where the one above didn't. One bug was found, which is in speed, and may be a wider form of the one above. No wrong set, chance, weight or count was found.

### Bug: matching within a tolerance on several measures that are mostly 0 takes minutes
**Input.** A million subjects and 50,000 cases, matched to within 1 on six counts, such as past repairs of six kinds. Each count is 0 for nine subjects in ten. Unlike the yes/no traits above, these can't be given as labels, since the tolerance isn't 0.

```stet
var rng = random.new(1)
subjects = List.filled_by(1_000_000, position => {
  measures = List.filled_by(6, _ => {
    var count = 0
    while rng.below(10) == 0 { count += 1 }
    count
  })

  Subject {
    periods: [Period { from: 0, through: 1000 }],
    events: if position % 20 == 0 { [rng.below(1000)] } else { [] },
    measures,
  }
})

design = Design { controls_per_case: 5, tolerances: [1, 1, 1, 1, 1, 1] }
sample = riskset.sample(subjects, design, seed: 1)
```

**The right answer** takes a few seconds. The package itself takes 2 s on the very same subjects if the caller first sorts them, by `subjects.sort_with((a, b) => a.measures < b.measures)`. There are only 712 different lists of measures, and a plain model that counts the candidates from those takes 4 s. All three give 43,695,161,359 candidates in total. NOTES.md accepts the times that README.md gives for loose matching, but those stop at five measures and 65 s, and nothing says that the order of the subjects matters to the time.

**What it did.** It took 78 to 147 s over three runs, in a build by `stet build`. The machine's timing is noisy, and most runs were beside two others. In this table, an amount is 0 for 19 subjects in 20, and otherwise from 1 to 1,000, with a tolerance of 100.

| Subjects | Cases | Measures | In no order | Sorted first |
|-|-|-|-|-|
| 1,000,000 | 50,000 | 4 counts | 6 s | not run |
| 1,000,000 | 50,000 | 5 counts | 22 s | not run |
| 1,000,000 | 50,000 | 6 counts | 78 to 147 s | 2.3 s |
| 1,000,000 | 50,000 | 8 counts | **477 s** | 5.5 s |
| 200,000 | 10,000 | 8 counts | 11 s | 0.6 s |
| 1,000,000 | 50,000 | 6 amounts | 60 s | 2.1 s |
| 1,000,000 | 50,000 | 8 amounts | **365 s** | 4.8 s |

The six yes/no measures of the review above are still slow, at 72 s, and take 0.8 s if they're sorted first. So try a fix on both reviews' inputs.

### For the owner to decide
README.md names the first gap, and gives no time for the second, so they aren't counted as bugs.
1. **With tight matching, a weighted rate of failure is far too high, with `:keep` or `:drop`.** README.md warns that weighted totals leave out the subjects with no chance, and that `:drop` understates the number of failures. A reader could expect a rate that's too low, but those left out are mostly subjects that never failed. In 300 simulated fleets of 6,000 pumps, where about half of the events were unmatched, 11% of the pumps failed. The weights made that 50% with `:keep`, and over a third with `:drop`. Pumps with cheap seals failed 2.7 times as often as the rest, before allowing for load, and the weights made that 1.9 and 1.7. The sets' own ratio was sound (see below).
2. **Ten measures take over two minutes even without many ties.** With a million subjects, 50,000 cases, and ten normally distributed measures that are each matched to within a standard deviation, a call took 134 s.

### What was tried
All of it was through separate programs that add the package with `stet add`.
- 300 random studies of up to 3,000 subjects gave the same samples, to the last bit of each chance, from `stet build`, from `stet run`, from eight tasks at once, and from JavaScript and Wasm builds. They had changes, censoring, both choices for repeats and for unmatched events, and times and measures at the limits of an Int.
- With the default for unmatched events, those studies gave the same samples as the package did before it could drop them (ada9e11), as the ticket asks.
- The simulated fleets above had late entry, gaps, censoring, and a load that went with both cheap seals and failure. A cheap seal doubled the rate at any load, and the sets put that at 1.98, alike with `:keep` and `:drop`. On average, the weights added up to the number of subjects with a chance, to within 0.1%.
- A caller can save a small study's design, subjects and sample as JSON, and they read back equal. Reading a design with no controls fails with a message, and doesn't panic.
- With a million subjects, two measures that rise with the subjects' positions, rise and fall, or repeat took under a second. Three counts, amounts or ratings from 1 to 5 took under 2 s. 10,000 subjects with 1,000 changes each took 7 s with one measure and 17 s with three, in at most 2.5 GB.
- `stet release` passes on a clean copy, without the scripts.
