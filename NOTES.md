# Notes

## Open questions
None.

## Rules that must always hold
1. Every control was under observation and event-free at its case's time, and meets the matching rules.
2. Nobody who qualifies is overlooked. A subject that fails later remains eligible until then, and so does one that has already been a control.
3. By default, each observed first event gets exactly one set, and no other event gets one. For accepted input, the sets, chosen subjects and chances are just what I'd get by listing only each subject's first event. If my design includes repeats, every observed event gets exactly one set.
4. No observed event vanishes: the sets and the reported repeats add up to the number of observed events.
5. A case gets as many controls as I asked for, and nobody is in a set twice. A case with too few candidates gets all of them, and only such a case is marked short.
6. The draw is fair, and a subject's reported chance is its real chance of being chosen.
7. The number of subjects reported as having no chance is exactly the number that are neither a case nor a candidate of any set.
8. The histories that I'm told to examine are exactly those in the sets.
9. The same input and seed give the same sample.

## Other rules
- A subject's first event is its earliest, however they're listed, and whether or not it was observed. Every other is a repeat, including a second listing of the same time.
- A subject is never a control from its first event on, even if it leaves and comes back, and whatever the design does with repeats.
- Subjects whose events are at the same time aren't each other's controls, since a control has to be event-free.
- An unobserved event is refused unless the design censors it, even if it's a repeat that would get no set. A censored one isn't among the reported repeats.
- If a subject's first event is censored, then by default it's never a case, though its later events were observed.
- The times for loose matching are acceptable as README.md gives them.
- Sets at the same time are in order of their cases' positions. Controls and chosen subjects are in order of position too.
- A case's chance is 1 even if it has no controls, and its history is still listed.
- A subject's traits don't change over time.
- Reordering the subjects can change which controls a seed draws, but not anyone's chance, apart from rounding.
