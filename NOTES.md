# Notes

## Open questions
- **How small is a small ratio?** Both numbers are from 1 to 4.
- **How near is a nearby star?** Within 150 arcseconds, which is about seven TESS pixels.
- **Is an uncertainty a bound or a standard deviation?** It's taken as a hard bound, so uncertainties add up plainly. A member who wants three sigma posts three sigma.
- **Should a vague report join two threads?** It does if it agrees with a report in each, until it's withdrawn. Nobody moderates the board.
- **Does a window include the dip's length?** No, since the spec's reports give none. A member can add half of it to the uncertainty of the dip's time.
- **What does a follower follow?** A star, and so every signal on it, including those found later.

## Rules that must always hold
1. My report is linked to another only when both period and timing agree within our stated uncertainties. If they do agree, on one star, we're linked.
2. Every link states its whole-number ratio, and the two of us see the same one.
3. A report of no dip rules my period out only if it covered the whole of a window that I predicted.
4. I get one thread for each signal: every report is in exactly one, with those that it's linked to and no strangers.
5. The same rhythm on a nearby star is flagged as possible stray light, and never merged into my thread.
6. Nobody else can post in my name, or change or withdraw what I posted.
7. A post that the board has accepted isn't lost in a crash.
