# Reviews

## 2027-01-08, at 946f474
**No bug found.** All of this was tried on the built server:
- 700 drawn pairs of nearby stars, against a new model in exact fractions: threads, pointers, flags, rulings, ephemerides, windows, and the feed and forecast in small pages. A third had numbers at the limits, and most were at a pole or across the zero of right ascension.
- Odd numbers, names, queries and cursors, strangers, repeats under an `idempotency-key`, and paging on from a removed star.
- 400 races of a removal with a post, a follow, a second removal and reads. Eight kills while busy, and one just after a member at every limit left.
- A second server on the same data, the data through a link, and each of its files cut short. The server lost no star, or refused to start.
- 40 stars on one spot, each with 500 reports and 500 no-dips. The feed of all 40 took 1.1 s.

### Gaps for the owner to decide
Each follows README.md or NOTES.md, and each was seen. "The report" is 10 ± 0.001 days, with a dip at 2460000 ± 0.01.

1. **One post by anyone else stops a star's removal.** Ann adds a star, Bob posts a no-dip on it, and her `DELETE /stars/:id` gets 409 `others_posted`. The ticket gives 204, and takes the posts too. So the wrong name and its false flags stay for as long as Bob likes. This is the open question in NOTES.md.
2. **One vague report can take a signal out of a night's forecast.** Ann posts the report with a `duration` of 0.1, and her forecast from 2461409.75 to 2461410.25 has it. Bob posts 10 ± 1 days, at 2460000 ± 1, with a `duration` of 5. That joins her ephemeris and makes its window 5.3 days long, so the same forecast is empty, with no warning.
3. **One overconfident report moves everyone's window.** If Bob instead posts 10.001 ± 0 days at 2460000 ± 0, her window shrinks from 2461409.799–2461410.201 to 2461410.091–2461410.191. That misses a planet of just 10 days.
4. **A window that's partly between the dates isn't shown.** With Ann's report alone, a forecast from 2461409.8 to 2461410.25 is empty, though it has all but 90 seconds of the window.
5. **Any member can rule out another's report with a watch that nobody made.** A no-dip from 2400000 to 2400200, in 1858, is accepted and rules out the report. It leaves the forecast, and only the no-dip's author can undo that.
6. **Anyone can take a star whose keeper has left.** Bob moves it to 0, 0. Its flags vanish, and Ann, who has a report on it, gets 403 for moving it back.
7. **Two reports at double the true period may never meet.** Two of 20 ± 0.001 days, with dips at 2460000 and 2460010, get no link and no `possibly_same_signal`, though one 10-day planet explains both.
8. **A report can be firm and say nothing about timing.** 10 ± 0.0001 days at 2460000 and 20.015 ± 0.0001 at 2455003 are two threads. A report of 10 ± 0.01 days at 2460000 ± 5 merges them.
9. **A removal can hide a flag from someone who's paging.** A thread has 202 flagged neighbors. If the first is removed before `from_neighbor=200` is read, the 201st is in neither reply.
10. **Two watches that meet aren't added.** No-dips from 2460009.5 to 2460010 and from 2460010 to 2460010.5 cover the report's window, and don't rule it out.

## 2027-01-08, at 3354ab7
**No bug found.** This review looked where the one above didn't. All of this was tried on the built server:
- Accounts: odd names and passwords, a field sent twice, a repeated join or login, and joining under a leaver's name. 150 races of leaving with the member's own writes left no post behind.
- Races at four of the quotas, and 60 races of 14 members for a star with no keeper. No quota was passed, and each star had one winner.
- Boards written by five earlier builds, each killed just after a member left, and then killed 25 times as this build started on it. Stars, reports, follows, sessions, cursors and idempotency keys carried over, and stars with followers could be removed.
- A limit on file size, and memory that was nearly full. No star that had been accepted was lost. With its data replaced or deleted while it ran, the server began refusing writes at once.
- Searching by every prefix of names in several scripts, and paging past removed stars with the longest names. The edges of a watch's length and end, and README.md's examples.
- 52 full stars on one spot, where no two stars agree, so that every pair of reports is compared. A feed page of 50 took 4 s. With 100 of those at once, most got 429 or 504, and a search and a write were still prompt.

### More gaps for the owner to decide
Each follows README.md or NOTES.md, and each was seen. "The report" is as above.

11. **A report that stands can drop out of the forecast, and its thread doesn't say why.** Ann posts the report, and Bob posts 10.0019 ± 0.001 days with the same dip. A no-dip from 2461410.11 to 2461410.16 rules out their ephemeris, and neither report. A planet of just 10 days still fits Ann's, but her forecast from 2461400 to 2461500 no longer has the star. The thread shows no `ruled_out` and no no-dip. Only its list of ephemerides does.
12. **One real star's name can shut out another's.** Once "b Cen" is on the board, "B Cen" gets 409 `star_exists`, though it's a different star. So does "MU Cep" after "mu Cep", and "BD+11 234" after "BD+1 1234". The reply invites the member to post on the wrong star. Yet "TOI-270", "TOI 270" and "TOI-0270" are taken as three stars, so reports of one signal on them aren't linked.
13. **A flag can show a weak match and hide an exact one.** Ann posts the report. A star 36 arcseconds away has 30 ± 1 days at 2460000 ± 20, and then the report itself. Her flag names only the first, at 1:3 with `is_timing_ambiguous`, so strong evidence of stray light reads as weak.
14. **The forecast stops at 20 windows, and doesn't say so.** For 0.5 ± 0.000001 days at 2460000 ± 0.01, a forecast from 2461414 to 2461444 ends at 2461424.01, with no `next`. The last 20 nights look empty.
15. **A keeper can move a star that others have posted on, and they can't find out who.** Bob reports on Ann's star, and it flags Cat's thread nearby. Ann moves it by 180 degrees, and the flag vanishes. Bob gets 403 for moving it back, and the star's reply doesn't name its keeper.
16. **One person with ten accounts can close a star to reports.** They post 50 from each. Everyone else's report then gets 409, and so does the keeper's removal.
17. **Stars piled on one spot slow its feed without limit.** Ann follows 51 stars there. With 20,000 others on the spot, each with a report, her feed took 1.5 s. With 200,000, from 100 accounts, it took 17 s, and with `limit=50` it got 504 after 30 s.
18. **A leaver's name is free at once.** Dora leaves, and a stranger joins as "Dora" and posts. A post shows only its author's name, so readers can't tell.
