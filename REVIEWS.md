# Reviews

## 2027-01-08, at 946f474
**No bug found.** All of this was tried on the built server:
- 700 drawn pairs of nearby stars, against a new model in exact fractions: threads, pointers, flags, rulings, ephemerides, windows, and the feed and forecast in small pages. A third had numbers at the limits, and most were at a pole or across the zero of right ascension.
- Odd numbers, names, queries and cursors, strangers, repeats under an `idempotency-key`, and paging on from a removed star.
- 400 races of a removal with a post, a follow, a second removal and reads. Eight kills while busy, and one just after a member at every limit left.
- A second server on the same data, the data through a link, and each of its files cut short. The server lost no star, or refused to start.
- 40 stars on one spot, each with 500 reports and 500 no-dips. The feed of all 40 took 1.1 s.

### Gaps for the owner to decide
Each follows README.md or NOTES.md, and each was seen. "The report" is 10 ± 0.001 days, with a dip at 2460000 ± 0.01.

1. **One post by anyone else stops a star's removal.** Ann adds a star, Bob posts a no-dip on it, and her `DELETE /stars/:id` gets 409 `others_posted`. The ticket gives 204, and takes the posts too. So the wrong name and its false flags stay for as long as Bob likes. This is the open question in NOTES.md.
2. **One vague report can take a signal out of a night's forecast.** Ann posts the report with a `duration` of 0.1, and her forecast from 2461409.75 to 2461410.25 has it. Bob posts 10 ± 1 days, at 2460000 ± 1, with a `duration` of 5. That joins her ephemeris and makes its window 5.3 days long, so the same forecast is empty, with no warning.
3. **One overconfident report moves everyone's window.** If Bob instead posts 10.001 ± 0 days at 2460000 ± 0, her window shrinks from 2461409.799–2461410.201 to 2461410.091–2461410.191. That misses a planet of just 10 days.
4. **A window that's partly between the dates isn't shown.** With Ann's report alone, a forecast from 2461409.8 to 2461410.25 is empty, though it has all but 90 seconds of the window.
5. **Any member can rule out another's report with a watch that nobody made.** A no-dip from 2400000 to 2400200, in 1858, is accepted and rules out the report. It leaves the forecast, and only the no-dip's author can undo that.
6. **Anyone can take a star whose keeper has left.** Bob moves it to 0, 0. Its flags vanish, and Ann, who has a report on it, gets 403 for moving it back.
7. **Two reports at double the true period may never meet.** Two of 20 ± 0.001 days, with dips at 2460000 and 2460010, get no link and no `possibly_same_signal`, though one 10-day planet explains both.
8. **A report can be firm and say nothing about timing.** 10 ± 0.0001 days at 2460000 and 20.015 ± 0.0001 at 2455003 are two threads. A report of 10 ± 0.01 days at 2460000 ± 5 merges them.
9. **A removal can hide a flag from someone who's paging.** A thread has 202 flagged neighbors. If the first is removed before `from_neighbor=200` is read, the 201st is in neither reply.
10. **Two watches that meet aren't added.** No-dips from 2460009.5 to 2460010 and from 2460010 to 2460010.5 cover the report's window, and don't rule it out.
