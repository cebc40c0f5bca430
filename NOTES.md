# Notes

## Open questions
None.

## Rules that must always hold
1. My report is linked to another only when both period and timing agree within our stated uncertainties. If they do agree, on one star, we're linked.
2. Every link states its whole-number ratio, and the two of us see the same one.
3. A report of no dip rules out my report, or an ephemeris, exactly when it covered one of its own windows whole, duration included.
4. Every report is in exactly one thread, with no strangers, and two firm reports on a star that agree are in the same one. Posting or withdrawing a rough report never changes which sharper reports share a thread.
5. The same rhythm on a nearby star is flagged as possible stray light, and never merged into my thread. If the thread wasn't compared with every nearby star, it says so, and leads me to the rest.
6. Nobody else can post in my name, or change or withdraw what I posted.
7. A post that the board has accepted isn't lost in a crash.
8. If reports in two threads of a star agree, each thread points to the other, with the ratio. No other thread is pointed to.
9. A planet that fits an ephemeris' reports, and whose dip is no longer than its duration, dips wholly inside each of its windows.
10. Each report that isn't ruled out is in exactly one ephemeris, with none from another thread.
11. I can read my forecast to its end, however much I follow.
12. Only a star's keeper can remove it.
13. A removal happens whole or not at all, even in a crash, and no list or flag then shows the star or a post on it.
14. Removing a star leaves every other star, and its posts and followers, as they were.
15. Each window of a standing ephemeris whose middle is between my dates is listed or counted, and no other is.
16. No agreeing pair is stronger than the one that my flag names.
17. A thread has exactly the no-dips that rule out one of its reports or ephemerides.

## Other rules
- Anyone may join. Every member sees every post and its author's name, but not what others follow.
- A member's name takes up to 64 bytes, is unique apart from case, and can't be "." or "..". Members who joined with characters that are no longer allowed keep their names, and can log in and post. A name that only looks like another is allowed, as "Ian" is beside "lan".
- A star's name takes up to 100 bytes, and is unique apart from case, spaces of any kind, invisible characters, the kind of dash or minus, and raised, wide or styled forms such as "¹". It needs a visible character. Letters of different scripts stay different, even if they look alike. Two catalog names for one star count as two nearby stars. So do two spellings of one name that an older board holds, and a search finds both.
- A star that an older board holds keeps its name, and is still sent under it, even if that has a character that a new name can't. A search may have such characters, and ignores them.
- The member who adds a star is its keeper, and only they can correct its position or remove it. Once they've left, nobody can remove it until the next member to correct it becomes its keeper. Nothing limits the number of stars on the board.
- A keeper can't remove a star while another member has a post on it, since that would break rule 6. A removed star's posts and follows go with it, and count toward nobody's limits. Its followers aren't told, and `DELETE /follows/:id` gets 204 for it, as for any unknown star. Its name is free, and a star that takes it starts afresh.
- A list goes on from its `next` even if that star has been removed, but the removed star's own lists get 404.
- A period is above 0 and at most 100,000 days, and its uncertainty is less than it. A dip's uncertainty is at most 100,000 days. Either may be 0.
- A Julian date is from 2,400,000 to 2,500,000, so a shortened one such as BTJD is refused. A tenth decimal place is refused, and not rounded.
- A dip's time may be in the future, as in a prediction. A watch can't end more than 15 minutes from now.
- A watch of more than 200 days gets `too_long` even if it also ends in the future. Longer ones that an older board holds are still listed, and rule periods out.
- If several ratios fit, the link states the simplest: that whose larger number is least, and then its smaller. If both 2:3 and 3:2 fit, say, the report with the shorter period gets the smaller number. Equal periods go by the period's uncertainty, then the dip's time, then its uncertainty.
- A thread's id is that of its earliest report. Next come those of its reports that are linked to that one, oldest first, then those linked to the second, and so on. Each shows its link to the first one above it that it agrees with.
- Only reports and ephemerides are ruled out. Each names the first no-dip posted that rules it out, and such a report stays in its thread and keeps its links.
- A watch that covers the reported dip itself rules the period out too, with `cycle` 0. Two watches are never added together.
- A thread has one flag for each star within 150 arcseconds on which a report agrees with one of its own, nearest first. Reports that are ruled out count too.
- A thread's flags cover the nearest 200 stars that have reports, or fewer once those have 2,000 reports between them. `next_neighbor` then leads to the rest, and counts only stars that have reports. If those change between requests, as when one is removed, one may be missed or repeated in that pass.
- `possibly_same_signal` counts every link, even one with ambiguous timing or to a report that's ruled out.
- The feed begins with the star that has the latest post, and gives each star's threads oldest first. A new flag doesn't move a star up. A star whose posts change while the feed is being paged through may be missed or repeated in that pass.
- An ephemeris' rhythm needn't keep to a report's limits. Its duration can be over half its period, and its dip's time can be outside the dates that a report may give.
- An empty `start` or `end` is a bad one, and gets 400. They may be any distance apart.
- A page of the forecast takes no more stars once those that it has looked at have 2,000 posts between them. An ephemeris whose `id` or thread changes while a list is being paged through may be missed or repeated in that pass.
- A post can't be edited, only withdrawn. A member who leaves takes their posts and follows with them, and their stars stay. The posts go a moment after the reply, and until then still stop a star's removal. Leaving needs the password once a session is ten minutes old.
- A star has at most 500 reports. A member has at most 50 on one star, and 2,000 in all. No-dips have the same limits, counted apart. A member keeps at most 2,000 stars and follows at most 2,000. A request past a limit gets 409.
- A write that's repeated within a day under the same `idempotency-key` header isn't saved again. It gets the first reply, or 409 `already_done` if that was over 2,000 bytes, as for a report with about 20 links.
