# Notes

## Open questions
None.

## Rules that must always hold
1. Every control was under observation and event-free at its case's time, and meets the matching rules by the traits that both had then.
2. Nobody who qualifies is overlooked. A subject that fails later remains eligible until then, and so does one that has already been a control.
3. By default, each observed first event gets exactly one set, and no other event gets one. For accepted input, the sets, chosen subjects and chances are just what I'd get by listing only each subject's first event. If my design includes repeats, every observed event gets exactly one set. The one exception is an unmatched event, if my design drops those: it's listed as dropped instead.
4. No event vanishes: the sets, the skipped repeats and the dropped events add up to the number of observed events, and with the censored events, to the number of events that I listed.
5. A case gets as many controls as I asked for, and nobody is in a set twice. A case with too few candidates gets all of them, and only such a case is marked short.
6. The draw is fair, and a subject's reported chance is its real chance of being chosen.
7. The number of subjects reported as having no chance is exactly the number that are neither a case nor a candidate of any set.
8. The histories that I'm told to examine are exactly those in the sets.
9. The same input and seed give the same sample.
10. A set's candidates are exactly the subjects that were at risk and matched its case, by the traits that both had at its time. No later change has any say in who they are.
11. A subject that changes is still one subject, even if it goes back to earlier traits. It keeps its position, counts once among a set's candidates, and is listed once if it's chosen. It has one chance and one weight, from all the sets that it was a candidate for under any of its traits.
12. A change that only restates the traits a subject already has alters no set's candidates, and nobody's chance apart from rounding.
13. When I drop unmatched events, every set has a control, and the sets are exactly those with controls that the same seed gives when I keep them.
14. However many subjects share their measures, I never have to sort them to get a quick answer.
15. With one measure or none, a seed gives the sample that it always has, so that I can repeat my earlier studies.

## Other rules
- A subject's first event is its earliest, however they're listed, and whether or not it was observed. Every other is a repeat, including a second listing of the same time.
- A subject is never a control from its first event on, even if it leaves and comes back, and whatever the design does with repeats.
- Subjects whose events are at the same time aren't each other's controls, since a control has to be event-free.
- An unobserved event is refused unless the design censors it, even if it's a repeat that would get no set. A censored one is counted as censored, once for each listing, and isn't among the reported repeats.
- If a subject's first event is censored, then by default it's never a case, though its later events were observed.
- The times for loose matching, and for ten measures, are acceptable as README.md gives them.
- Sets at the same time are in order of their cases' positions. Controls and chosen subjects are in order of position too.
- An event is unmatched if it's due a set but has no candidates. By default it's kept: its set has no controls, its case's chance is 1, and that history is listed.
- If the design drops unmatched events, they get no sets, and are listed with their times and subjects in the order that sets have. Skipped repeats and censored events aren't listed. A short set with a control stays.
- A dropped event doesn't make its subject a case. So that subject has a chance of 0 and isn't listed, unless another set gives it a chance. As a candidate of earlier sets it has the chance that those give it, and is listed if it's drawn. As the case of another set it has a chance of 1.
- A dropped first event still ends its subject's time at risk, and a repeat doesn't take its place.
- A subject's traits at a time are those of its latest change at or before that time, and its own before its earliest change. Measures aren't interpolated.
- A change takes effect even in a gap or outside all periods. It never puts a subject under observation, or makes it eligible again after an event.
- Each set reports the labels and measures that its case had at the set's time. A repeat's set uses its own time.
- A change with the wrong number of labels or measures is refused, even if no set would use it. So are two changes of one subject at the same time that give different traits, but not identical ones. These refusals give the change's time.
- If a subject has several problems, one with its own traits, periods or events is named before one with its changes.
- The order in which a subject lists its changes makes no difference to the sample. Adding a change, even a later one or one that only restates, can alter which of a set's candidates a seed draws.
- With two or more measures, a change to the package may alter which controls a seed draws, but not the candidates, or anyone's chance apart from rounding.
- Reordering the subjects can change which controls a seed draws, but not anyone's chance, apart from rounding.
