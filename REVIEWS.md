# Reviews

## 2027-01-09, at 543291c
One bug was found, which is in speed. No wrong set, chance, weight or count was found.

### Bug: exact matching on several yes/no measures takes minutes
**Input.** A million subjects and 50,000 cases, matched on six yes/no traits that one subject in twenty has, such as past repairs or diagnoses. They're given as measures of 0 or 1 with a tolerance of 0, which README.md allows.

```stet
var rng = random.new(1)
subjects = List.filled_by(1_000_000, position => {
  flags = List.filled_by(6, _ => Int(rng.below(20) == 0))
  Subject {
    periods: [Period { from: 0, through: 1000 }],
    events: if position % 20 == 0 { [rng.below(1000)] } else { [] },
    measures: flags,
  }
})

design = Design { controls_per_case: 5, tolerances: [0, 0, 0, 0, 0, 0] }
sample = riskset.sample(subjects, design, seed: 1)
```

**The right answer** takes a few seconds. The same traits given as labels, `flags.map(flag => "{flag}")`, are the same matching rule, and take 0.7 s for the same number of sets and of candidates. README.md gives 5 to 10 s for two or three tight measures, and doesn't warn of this. The times that NOTES.md accepts are for loose matching, and this is exact.

**What it did.** It took 55 s in a build by `stet build`. It's worse with more such traits, and with staggered periods, as in these runs, where about a quarter of the subjects are at risk at a time:

| Subjects | Cases | Traits | As measures | As labels |
|-|-|-|-|-|
| 1,000,000 | 50,000 | 4 | 9 s | not run |
| 1,000,000 | 50,000 | 5 | 35 s | not run |
| 1,000,000 | 50,000 | 6 | 83 s | 1.6 s |
| 1,000,000 | 50,000 | 10 | **485 s**, beside other work | 1.7 s |
| 200,000 | 10,000 | 10 | 28 s | 0.3 s |

Six traits take 28 s if one subject in five has each, and 18 s if half do.

### For the owner to decide
README.md or NOTES.md gives each of these rules, so they aren't counted as bugs.
1. **A dropped event's subject can still be on the list of histories,** though the ticket says that it's left off. This is the open question in NOTES.md. In a fleet of 6,000 pumps like the ticket's, 285 events were dropped, and 20 of their subjects were still listed, as controls of earlier sets. Those sets need them, so the present rule looks right.
2. **With `:drop`, a weighted count of failures can also be far too high,** though README.md only warns that it's too low. Subjects 0 and 1 are observed from 1 through 100, and fail at 10 and 90. Nine more are observed from 1 through 50. With one control, the event at 90 is dropped, but subject 1 has a chance of 1/10 from the set at 10. Seed 9 draws it, and the weights count 11 failures where there were 2. Seeds 0 to 8 count 1. That's right on average, and `subjects_without_chance` is 0.
3. **A change dated after every set redraws many controls.** With 20,000 pumps and 501 sets, one such change put 88 new histories on a list of 2,341, from the same seed. With 200 such changes, 1,390 were new. Someone who updates their data and runs it again, after digging has begun, would lose much of that work. Only NOTES.md warned of it, and README.md now does too.
4. **Censored events aren't counted in the sample.** With `:censor`, a subject that's observed from 1 through 100 and fails at 101 is in no count of events, and can be a control like any other. So if a whole export's periods end a day before their events, its failures get no sets, and nothing says why.

### What was tried
All of it was through a separate program that adds the package with `stet add`.
- README.md's example builds, and its answers are right.
- 60,000 random studies of up to 700 subjects agreed with a newly written brute-force model, in 428,191 sets. They had many ties, gaps, overlaps, empty studies, repeated changes, odd labels, censoring and both choices for repeats and for unmatched events. Times, measures, tolerances, seeds and the number of controls went to the limits of an Int.
- In those studies, dropping gave the same sets as keeping, less the empty ones. Reversing a subject's periods, events and changes altered nothing, and skipping repeats was the same as listing only first events.
- Over 4,000 consecutive seeds, with dropping, each of 6,000 pumps was chosen as often as its chance says.
- One measure, three tight ones, and two, three or five loose ones took about as long as README.md says. Half a million ties, very uneven labels, half a million changes of one subject, and taking every candidate as a control each took under 3 s. Three measures with long tails or with a code for "missing" took 3 and 11 s.

### What README.md calls proved
Each rule there has a claim that says as much. README.md said that just one claim of Stet's libraries is assumed, but `stet prove` reports 141, so that's corrected.
