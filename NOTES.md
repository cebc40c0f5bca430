# Notes

## Rules that must always hold
1. My report is linked to another only when both period and timing agree within our stated uncertainties. If they do agree, on one star, we're linked. Every link states its whole-number ratio, and the two of us see the same one.
2. A report of no dip rules out my report, or an ephemeris, exactly when it covered one of its own windows whole, duration included. A thread has exactly the no-dips that rule out one of its reports or ephemerides.
3. Every report is in exactly one thread, with no strangers, and two firm reports on a star that agree are in the same one. Posting or withdrawing a rough report never changes which sharper reports share a thread.
4. If reports in two threads of a star agree, each thread points to the other, with the ratio. No other thread is pointed to.
5. The same rhythm on a nearby star is flagged as possible stray light, and never merged into my thread. No agreeing pair is stronger than the one that the flag names. If the thread's batch doesn't have every nearby star with a report, it says so, and leads me to the rest.
6. Each report that isn't ruled out is in exactly one ephemeris, with none from another thread.
7. A planet that fits an ephemeris' reports, and whose dip is no longer than its duration, dips wholly inside each of its windows.
8. Each window of a standing ephemeris whose middle is between my dates is listed or counted, and no other is. I can read my forecast to its end, however much I follow.
9. Nobody else can post in my name, or change or withdraw what I posted.
10. A post that the board has accepted isn't lost in a crash.
11. Only a star's keeper can remove it, and not while another member has a post on it. A removal happens whole or not at all, even in a crash, and no list or flag then shows the star or a post on it. Every other star, and its posts and followers, are left as they were.

## Other rules
**Names**
- A member's name takes up to 64 bytes, is unique apart from case, and can't be "." or "..". It may look like another, as "Ian" does beside "lan".
- A star's name takes up to 100 bytes, and needs a visible character. It's unique apart from case, spaces of any kind, invisible characters, the kind of dash or minus, and raised, wide or styled forms such as "¹". A search ignores those too, and the characters that a new name can't have.
- Letters of different scripts stay different in a star's name, even if they look alike. Two catalog names for one star count as two nearby stars.

**Numbers and dates**
- A period is above 0 and at most 100,000 days, and its uncertainty is less than it. A dip's uncertainty is at most 100,000 days. Either uncertainty may be 0.
- A Julian date is from 2,400,000 to 2,500,000, so a shortened one such as BTJD is refused. A tenth decimal place is refused, and not rounded.
- A dip's time may be in the future, as in a prediction. A watch can't end more than 15 minutes from now, and one that's also over 200 days long gets `too_long`.
- In a query, `start` and `end` may be any distance apart. An empty one is a bad one, and gets 400.
- An ephemeris' rhythm needn't keep to a report's limits. Its duration can be over half its period, and its dip's time can be outside the dates that a report may give.

**Links and threads**
- If several ratios fit, the link states the simplest: that whose larger number is least, and then its smaller. If both 2:3 and 3:2 fit, say, the report with the shorter period gets the smaller number. Equal periods go by the period's uncertainty, then the dip's time, then its uncertainty.
- A thread begins with its earliest report. Next come those of its reports that are linked to that one, oldest first, then those linked to the second, and so on.
- `possibly_same_signal` counts every link, even one with ambiguous timing or to a report that's ruled out.

**Lists**
- The feed begins with the star that has the latest post, and gives each star's threads oldest first. A new flag doesn't move a star up.
- A page of the forecast takes no more stars once those that it has looked at have 2,000 posts between them.
- While a list is being paged through, an item that moves may be missed or repeated in that pass. That's a star in the feed whose posts change, or an ephemeris whose `id` or thread does.

**Members and quotas**
- A member who leaves takes their posts and follows with them, and their stars stay. The posts go a moment after the reply, and count as that member's until then. Leaving needs the password once a session is ten minutes old.
- A star has at most 500 reports. A member has at most 50 on one star, and 2,000 in all. No-dips have the same limits, counted apart. A member keeps at most 2,000 stars and follows at most 2,000, and nothing limits the number of stars on the board. A request past a limit gets 409.
- A write that's repeated within a day under the same `idempotency-key` header isn't saved again. It gets the first reply, or 409 `already_done` if that was over 2,000 bytes, as for a report with about 20 links.

**Older boards**
- What an older board holds stays in use, even if it would be refused today. A member with such a name can log in and post, a star is still sent under such a name, and a watch of over 200 days is listed and rules periods out. Two spellings of one star's name count as two nearby stars, and a search finds both.
