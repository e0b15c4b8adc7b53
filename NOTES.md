# Notes

## Open questions
None.

## Rules that must always hold
1. A set's candidates are exactly the subjects that were under observation and event-free at its time, and that met the matching rules by the traits that they and its case had then. Every control is one of them. A later failure, a later change or having been a control already has no say in who they are.
2. A case gets as many controls as I asked for, and nobody is in a set twice. A case with too few candidates gets all of them, and only such a case is marked short.
3. Each listed event ends up in exactly one place: it has a set, or it's a skipped repeat, or it's dropped, or it's censored, as the unobserved ones are. By default, just the observed first events get sets, and for accepted input the sets, chosen subjects and chances are what I'd get by listing only each subject's first event. If my design includes repeats, every observed event gets a set.
4. The one exception is an unmatched event, if my design drops those: it's listed as dropped instead. Every set then has a control, and the sets are exactly those with controls that the same seed gives when I keep them.
5. The draw is fair, and a subject's reported chance is its real chance of being chosen. Those reported as having no chance are exactly the subjects that are neither a case nor a candidate of any set.
6. The histories that I'm told to examine are exactly those in the sets.
7. A subject that changes is still one subject, even if it goes back to earlier traits. It keeps its position, counts once among a set's candidates, and is listed once if it's chosen. It has one chance and one weight, from all the sets that it was a candidate for under any of its traits. A change that only restates its traits alters no set's candidates, and nobody's chance apart from rounding.
8. However many subjects share their measures, I never have to sort them to get a quick answer.
9. The same input and seed give the same sample.
10. With one measure or none, a seed gives the sample that it always has, so that I can repeat my earlier studies.

## Other rules
- If a subject's first event is censored, then by default it's never a case, though its later events were observed.
- A set's controls are in order of position, and so are the chosen subjects.
- If a subject has several problems, a wrong number of labels or measures is named first, then a period, then the first unobserved event that it lists, and only then a change.
- Reordering the subjects can change which controls a seed draws.
- With two or more measures, a change to the package that alters which controls a seed draws may not alter anyone's chance, apart from rounding.
