# Notes

## Open questions
- **Ties.** If two subjects have events at the same time, may one be the other's control? We say no, since it isn't event-free at that time. With coarse times, such as months, this overstates a risk when many fail at once (README.md has figures). The alternative is to let tied cases be each other's controls.
- **Repeat events.** Does a subject's second failure get a set? We say yes ("for each failure or departure"). Its controls still have to be event-free, so a subject is never a control after its first event, even if it leaves and comes back. **This can badly overstate a risk,** with no warning from the call: a true ratio of 2 came out as 3.3. The alternatives are to give only first events a set, or to let a subject be a control again after an event. Should one of those be the default?
- **Events that nobody observed.** What if an event is outside all of its subject's periods? We refuse the input, since that's usually a mistake in the data. The caller can choose instead that such an event gets no set and only ends the subject's time at risk.
- **Subjects that no weight stands for.** With tight matching, many subjects are never candidates, so the weights add up to much less than the population. Only `chances` shows it. Should the sample report their number too?

## Rules that must always hold
1. Every control was under observation and event-free at its case's time, and meets the matching rules.
2. Nobody who qualifies is overlooked. A subject that fails later remains eligible until then, and so does one that has already been a control.
3. Every observed event gets exactly one set, and nobody is in a set twice.
4. A case gets as many controls as I asked for. One with too few candidates gets all of them, and only such a case is marked short.
5. The draw is fair, and a subject's reported chance is its real chance of being chosen.
6. The histories that I'm told to examine are exactly those in the sets.
7. The same input and seed give the same sample.

## Other rules
- An event time that's listed twice for one subject is two events, and gets two sets.
- Sets at the same time are in order of their cases' positions. Controls and chosen subjects are in order of position too.
- A case's chance is 1 even if it has no controls, and its history is still listed.
- A subject's traits don't change over time.
- Reordering the subjects can change which controls a seed draws, but not anyone's chance, apart from rounding.
