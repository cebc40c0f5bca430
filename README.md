# Threads for Repeating Signals

An HTTP board that links planet hunters' posts when their reported dips in starlight share a rhythm, even at half or double the period.

A planet that crosses its star dims it at regular intervals, but two observers may report different periods for the same signal. This board finds the posts that belong together, shows which periods later observations have ruled out, and says when to watch next.

- A **report** gives a star's period, the time of one dip, and the uncertainty of each.
- A **no-dip** says that a member watched a star without a break, and saw no dip. If that covered the whole **window** in which a report has a dip due, it **rules out** the report's period.
- A **link** joins two reports on a star whose periods and timing agree, and states the ratio of their periods.
- A **thread** is all that the board knows about one signal: its linked reports, and the no-dips that bear on them. A member who **follows** a star gets its threads in their **feed**.
- **Stray light** is light from one star that leaks into the measurements of another beside it, so that both seem to dip. A thread has a **flag** for each nearby star on which the same rhythm was reported.
- An **ephemeris** combines a thread's reports of one period into a sharper prediction. A member's **forecast** lists the dips that those predict for the stars that they follow.
- A star's **keeper** is the member who added it. Only they can correct its position or remove it. Once they've left, the next member to correct it becomes its keeper.

Anyone may join. Every member sees every post and its author's name, but not what others follow. The board trusts what members post. It has no moderator and no limit on joining, and only its author can withdraw a post.

## Running it

    stet build
    tmp/main

It listens on 127.0.0.1:8080 and keeps its data in data/. `HOST`, `PORT` and `DATA` change those, and `HOSTS` lists the names that it answers to.

Leave it running on a new board, and paste this into another terminal. It needs curl 7.82 or later. A member reports one signal at 10 days and at 5, and then a night with no dip:

```sh
field() { grep -o "\"$1\":\"[^\"]*" | head -1 | cut -d'"' -f4; }
TOKEN=$(curl -s 127.0.0.1:8080/join --json '{"name":"ann","password":"a long password"}' | field token)
api() { route=$1; shift; curl -s "127.0.0.1:8080$route" -H "Authorization: Bearer $TOKEN" "$@"; echo; }

STAR=$(api /stars --json '{"name":"TIC 123","position":{"ra":84.29,"dec":-80.47}}' | field id)
api /follows/$STAR -X PUT
api /stars/$STAR/reports --json '{"period":10,"period_uncertainty":0.001,"dip_time":2460000,"dip_time_uncertainty":0.01}'
api /stars/$STAR/reports --json '{"period":5,"period_uncertainty":0.001,"dip_time":2460030,"dip_time_uncertainty":0.01}'
api /stars/$STAR/no-dips --json '{"start":2460044.8,"end":2460045.2}'
api /feed
```

The feed has one thread. Its second report is linked to the first at `"1:2"`, and is `ruled_out` by that night.

### Planning a night
A second report of 10 days, a hundred periods later, narrows the period. The member then asks what they can test from Julian date 2461410 to 2461410.2:

```sh
api /stars/$STAR/reports --json '{"period":10,"period_uncertainty":0.003,"dip_time":2461000.05,"dip_time_uncertainty":0.01,"duration":0.1}'
api '/forecast?start=2461410&end=2461410.2'
```

The forecast has one ephemeris, which combines the two reports into 10.0005 ± 0.0002 days. Its window is from 2461410.0023 to 2461410.1387, a little over three hours. If they watch all of that and see nothing, this rules the ephemeris out:

```sh
api /stars/$STAR/no-dips --json '{"start":2461410,"end":2461410.2}'
```

## Routes
Every route but `/join`, `/login` and `/healthz` needs a member's token.

| Route | What it does |
|-|-|
| `POST /join`, `POST /login` | Takes `name` and `password`, and returns a `token`. A new name may have only ASCII letters and digits, `.`, `_` and `-`, and any other gets 400 `bad_name` |
| `POST /logout`, `DELETE /me` | Ends the session, or the account |
| `POST /stars` | Adds a star, with its `name` and its `position` of `ra` and `dec` in degrees. A name with a control character, a line break or a change of direction gets 400, even if it's also taken. Those are U+0000–U+001F, U+007F–U+009F, U+2028–U+202E and U+2066–U+2069 |
| `GET /stars?name=`, `GET /stars/:id` | Finds stars by the start of their name, or shows one |
| `PUT /stars/:id/position` | Corrects `ra` and `dec` |
| `DELETE /stars/:id` | Removes a star that you keep |
| `POST /stars/:id/reports` | Reports a `period`, a `dip_time` and the `_uncertainty` of each. It may give the dip's `duration`, above 0 and at most half the period |
| `GET /reports/:id` | Shows a report with all of its `links` |
| `POST /stars/:id/no-dips`, `GET /stars/:id/no-dips` | Reports an unbroken watch from `start` to `end` that saw no dip, or lists them. One of more than 200 days gets 400 `too_long` |
| `DELETE /reports/:id`, `DELETE /no-dips/:id` | Withdraws your own post |
| `GET /stars/:id/threads` | Lists a star's threads, each with its `reports`, `no_dips`, `ruled_out_ephemerides`, `possibly_same_signal` and `possible_stray_light` |
| `GET /threads/:id` | Shows the thread that the report with this id is in |
| `GET /threads/:id/ephemerides?start=&end=` | Lists that thread's ephemerides, with their `windows` for the two dates. Give both dates or neither |
| `PUT /follows/:id`, `DELETE /follows/:id`, `GET /follows` | Follows a star, stops, or lists those that you follow |
| `GET /feed` | Lists the threads of the stars that you follow |
| `GET /forecast?start=&end=` | Lists the ephemerides of those stars that have a window whose middle is between the two dates |

Periods, durations and uncertainties are in days, and times are full barycentric Julian dates. A number has at most nine decimal places. A list has `items` and `next`. Pass that as `?from=` for the following page, and `?limit=` for up to 50 items in place of 20. A page of the forecast may be short, or empty, and still have a `next`.

**Post three sigma as an uncertainty.** Each is taken as a hard bound, so one sigma misses many true links.

## How reports are compared
Two reports **agree** at a ratio m:n, in lowest terms and from 1 to 4, if one underlying period goes m times into the first period, n times into the second, and a whole number of times into the time between their dips, all within the stated uncertainties. A link has `is_timing_ambiguous` if more than one whole number fits, which makes the timing weak evidence.

The **window** for the dip that's k periods from the reported one is `dip_time + k × period`, give or take `dip_time_uncertainty + |k| × period_uncertainty`. `dip_time` is the dip's middle, so a `duration` widens each side by half of it, rounded up to nine places. Links, flags and who shares a thread ignore the duration.

A no-dip rules out a report, or an ephemeris, if it covered one of its windows whole. That may be the window of the reported dip itself, whose `cycle` is 0. Two watches are never added together. `ruled_out` names the first no-dip posted that did so, and the window that it covered. A report that's ruled out stays in its thread and keeps its links, and a thread itself is never ruled out.

## Which reports share a thread
A report is **firm** if its period's uncertainty is at most a thousandth of its period, and otherwise **rough**. Of two reports, the **sharper** is the one for which that share is smaller, or the older if the shares are equal.
- Firm reports that agree are in one thread, as are those that a chain of firm reports connects.
- A rough report goes into the thread of just one sharper report that it's linked to: the one with the simplest ratio, and of those the sharpest. 1:2 and 2:1 are equally simple. A link with ambiguous timing counts for this only at 1:1. If no link counts, the report starts a thread.

So reports in two threads may agree. A thread's `possibly_same_signal` has an entry for each such other thread of its star, oldest first. In it, `thread` is the other's id, `report` is this thread's first report that agrees with one there, and `link` leads from that to the oldest that it agrees with.

The rule has a limit: two planets near a whole-number ratio can still share a thread, and one planet can have two.

## Stray light
A star is **nearby** if it's within 150 arcseconds. A thread's `possible_stray_light` has one flag for each nearby star on which a report agrees with one of its own, nearest first. Reports that are ruled out count too. A flag doesn't say which of the two stars is the source, and their threads stay apart.

A flag names the **strongest** pair of reports that agree, one in this thread and one on the nearby star. `report` is this thread's, and `link` leads to the other. A link without ambiguous timing beats one with it, and then the simplest ratio wins, with 1:2 and 2:1 equally simple. A tie goes to the thread's first report, and then to that star's oldest.

On a crowded part of the sky, a thread's flags cover one batch of the nearby stars that have reports. That's the nearest 200, or fewer once those have 2,000 reports between them. If more remain, the thread has a `next_neighbor`, which is the number of such stars so far. Pass that as `GET /threads/:id?from_neighbor=` for the same thread with the flags of the next batch. If those stars change between your requests, as when one is removed, one may be missed or repeated.

## Ephemerides
An **ephemeris** combines reports of one period, from those of a thread that aren't ruled out. A period and a time **fit** some reports if, within each one's uncertainties, that's its period, and its dip is a whole number of periods from that time.
1. The sharpest report left starts an ephemeris, and gives it its `id`.
2. Each other one left is tried once, the nearest in `dip_time` to that first, then the oldest. It joins if it and those already in can be fit together, and only one number of periods from the first's dip to its own allows that.
3. That's repeated until none is left.

An ephemeris has its `star`, its `thread`'s id, its `reports`' ids in order of joining, and:
- `rhythm`, which covers the periods that fit, and the times that fit for the latest of the reports' dips. Each is the middle of its range, rounded up to nine places, with the least uncertainty that then covers the range. Its `duration` is the longest that any of them gives.
- `ruled_out`, as a report with that rhythm would have it. This rules out none of its reports.
- `windows`, the first 20 whose middle, `dip_time + cycle × period`, is between `start` and `end`, inclusive. A window isn't cut to the dates, and `is_partial` says whether some of it lies outside them. The list is empty if the ephemeris is ruled out, or there are no dates.
- `more_windows`, the number of later ones that were left out, which is 0 if none are listed. To read them, ask `GET /threads/:id/ephemerides` again with the same `end`, and with `start` at the last window's middle, halfway between its own `start` and `end`. That window comes first again, and `is_partial` goes by the new dates.

They're listed by star as `/follows` is, then by thread, then by `id`, oldest first.

A thread's `ruled_out_ephemerides` has the ids of those that are ruled out, and its `no_dips` has each no-dip that covered a whole window of one of its reports or ephemerides. Both are oldest first. The star's own list has all of its no-dips.

This has limits too:
- An ephemeris assumes one planet with a steady period, and reports at other ratios don't narrow it.
- A ruled-out ephemeris' reports still stand, since the board can't tell which was wrong, but they aren't forecast separately.
- A window whose middle is outside the dates isn't listed, even if some of it is inside them. Watching part of a window rules nothing out.

## Removing a star
A keeper can remove a star that was added by mistake. While another member has a post on it, they get 409 `others_posted`. A star whose keeper has left can't be removed until it has a new one.

The keeper's own posts on the star go with it, and so does everyone's follow of it, so they count toward nobody's limits. Its followers aren't told, and `DELETE /follows/:id` gets 204 for it, as for any unknown star. Its own lists get 404, but any other list goes on from a `next` that was given before the removal. Its name is free, and a star that takes it starts afresh.

A removal is one change to the store, so it has a time limit. With 200,000 followers it took 0.7 s, and with 400,000 it ran out of time, got 422 `over_cpu` and changed nothing.

## What's proved
The compiler proves what follows for every input. `stet prove` checks the proofs.

**Links**
- Comparing two reports gives a link exactly when they agree. So a report of a planet's true period is always linked to another at 1, 2, 3 or 4 times that period, if both are right within their uncertainties. Two that both double the period may not be, since they can have timed alternate dips.
- No simpler ratio than the link's fits, it's marked ambiguous exactly when more than one whole number fits the timing, and both sides get the same link. A duration never changes it.
- A report shows a link to every other report on its star that agrees with it, and to no others. The ratio is written with its own period first.

**No-dips**
- A watch rules out a period exactly when it covers a whole window, duration included. A planet with any period and timing within the uncertainties, whose dip is no longer than the duration, would then have dipped wholly inside it.
- A report in a thread is ruled out exactly when a no-dip on its star does that. It names the first such no-dip, and a window that it covered.
- A thread has exactly the no-dips that rule out one of its reports or ephemerides, once each and oldest first. It names exactly those of its ephemerides that are ruled out.

**Threads**
- Each of a star's stored reports is in exactly one of its threads, as it was posted, and its id leads there. No other star's report is in one.
- Two firm reports on a star that agree are in one thread, and a rough report is in that of the sharper report that the rule above picks. Nothing else puts two reports in one thread.
- Posting or withdrawing a rough report never changes which sharper reports share a thread.
- A thread points to exactly the other threads of its star in which a report agrees with one of its own, and they point back. The entries are in the order given above, and each names that pair of reports and their link.
- Every report but a thread's first shows its link to the first one above it that agrees, with its own period first.
- A thread's id is that of its earliest report, and a star's threads are in the order of those.

**Ephemerides**

These proofs take a thread's reports and its star's no-dips as given.
- Each report that isn't ruled out is in exactly one of the thread's ephemerides, and they have no others.
- Some planet fits all of an ephemeris' reports, and every such planet fits its rhythm.
- Its duration is the longest of the reports'. If such a planet's dip is no longer than that, it dips wholly inside each of the windows.
- The check for joining passes a report exactly when it fits with those already in, at just one number of periods. That every report gets this check, and so that reports are combined whenever they should be, is only tested.
- An ephemeris is ruled out exactly when a no-dip covered one of its own windows whole, and names the first such no-dip. Otherwise it lists the first 20 windows whose middles are between the dates, or all of them if there are fewer, and counts exactly the rest. Each that's listed is uncut, and is marked partial exactly when some of it lies outside the dates.

**Stray light**
- The search for a star's neighbors finds just the nearby stars that have a report, nearest first. What counts as nearby is only tested.
- A thread is compared with a batch of them, which ends at 200 stars or once they have 2,000 reports. If more remain, it says where the next batch starts. So none is skipped, unless the neighbors change between your requests.
- A thread has a flag for exactly those in the batch on which a report agrees with one of its own. The flag names the strongest such pair, with ties as above, and their link, and no star is flagged twice.

**Members**
- Nobody can post under another member's account or name, withdraw another's post, or edit any post.
- Nobody can change a star that another member keeps, rename a star, or add one under a name that's taken or isn't safe to show. Which characters aren't safe is only tested.
- Nobody can change another member's follows, except by removing the star that they follow.
- A new post or follow is of a star on the board, and a new watch is at most 200 days long.
- A member's feed doesn't depend on what anyone else follows.

**Removing a star**
- Only a star's keeper can remove it, and no post or follow is then left on it.
- The function that removes a star takes its reports, no-dips and follows, and leaves every other star, post and follow as it was.

The rules on what a write may do are proved for every route, and also checked on every write. The other proofs stop at the functions that build a report, a thread, its ephemerides or the feed, or that remove a star. All of them trust the server library's store and sign-in, and say nothing of a request that panics or runs out of time.

## What's only tested
`stet test --scripts` runs the tests. src/board.tests draws small boards, with withdrawals, removed stars, members who leave and power failures, and compares the replies with those of a plain model. The scripts in test/ run the built server at its limits, and on two boards that older builds wrote. These things are tested, and not proved:

- **Routes.** Each route saves what was sent, calls the proved functions for the right star and member, and sends their answers as JSON and in pages.
- **The feed.** It has the right threads, in the right order. No other route gives away what a member follows.
- **Ephemerides.** They're made from the right thread and no-dips. The sharpest report starts each, and the rest are tried in the order given above. A rhythm is centered, and no wider than it has to be. A thread's ephemerides are listed in order, as are its `ruled_out_ephemerides`.
- **The forecast.** It has the right ephemerides, in order, and its pages miss and repeat nothing, even for a member who follows 2,000 stars.
- **The sky.** Distances are right, including the one that a flag shows, and the cut is at 150 arcseconds. The band of declination that's searched holds every star that near.
- **Choices among true answers.** A thread's later reports are in the order that NOTES.md gives, and a tie between a ratio and its inverse is settled as it says. The window that `ruled_out` shows is the first one covered.
- **Names.** The right spellings count as one star's name, and a new member may have only the names given above.
- **Keepers.** A star's keeper is the member who added it, or the first to correct it after its keeper left.
- **Removing a star.** A keeper's removal is accepted when nobody else has a post on the star. It happens whole or not at all in a crash, and its reply doesn't give away a follower. The star is then in no list or flag, lists go on from its `next`, its name is free, and the room that it took is given back.
- **Older boards.** One opens with its members' and stars' names and its long watches, and its stars can be removed.
- **Failures.** Accepted posts survive crashes and power failures, and accepted reports survive disk faults too.

The server checks quotas, the ranges of numbers and that a watch is over on every request that they apply to. NOTES.md lists those limits.
