# Threads for Repeating Signals

An HTTP board that links planet hunters' posts when their reported dips in starlight share a rhythm, even at half or double the period.

## Running it

    stet build
    tmp/main

It listens on 127.0.0.1:8080 and keeps its data in data/. `HOST`, `PORT` and `DATA` change those, and `HOSTS` lists the names that it answers to.

Here a member reports one signal at 10 days and at 5, and then a night with no dip:

```sh
field() { grep -o "\"$1\":\"[^\"]*" | head -1 | cut -d'"' -f4; }
TOKEN=$(curl -s 127.0.0.1:8080/join --json '{"name":"ann","password":"a long password"}' | field token)
api() { route=$1; shift; curl -s "127.0.0.1:8080$route" -H "Authorization: Bearer $TOKEN" "$@"; echo; }

STAR=$(api /stars --json '{"name":"TIC 123","position":{"ra":84.29,"dec":-80.47}}' | field id)
api /follows/$STAR -X PUT
api /stars/$STAR/reports --json '{"period":10,"period_uncertainty":0.001,"dip_time":2460000,"dip_time_uncertainty":0.01}'
api /stars/$STAR/reports --json '{"period":5,"period_uncertainty":0.001,"dip_time":2460030,"dip_time_uncertainty":0.01}'
api /stars/$STAR/no-dips --json '{"start":2460044.8,"end":2460045.2}'
api /feed
```

The feed has one thread. Its second report is linked to the first at `"1:2"`, and is `ruled_out` by that night.

## Routes
All but `/join`, `/login` and `/healthz` need a member's token.

| Route | What it does |
|-|-|
| `POST /join`, `POST /login` | Takes `name` and `password`, and returns a `token` |
| `POST /logout`, `DELETE /me` | Ends the session, or the account |
| `POST /stars` | Adds a star, with its `name` and its `position` of `ra` and `dec` in degrees |
| `GET /stars?name=`, `GET /stars/:id` | Finds stars by the start of their name, or shows one |
| `PUT /stars/:id/position` | Corrects `ra` and `dec` |
| `POST /stars/:id/reports` | Reports a `period`, a `dip_time` and the `_uncertainty` of each |
| `GET /reports/:id` | Shows a report with all of its `links` |
| `POST /stars/:id/no-dips`, `GET /stars/:id/no-dips` | Reports an unbroken watch from `start` to `end` that saw no dip, or lists them |
| `DELETE /reports/:id`, `DELETE /no-dips/:id` | Withdraws your own post |
| `GET /stars/:id/threads` | Lists a star's threads, each with its `reports`, `no_dips` and `possible_stray_light` |
| `GET /threads/:id` | Shows the thread that the report with this id is in |
| `PUT /follows/:id`, `DELETE /follows/:id`, `GET /follows` | Follows a star, stops, or lists those that you follow |
| `GET /feed` | Lists the threads of the stars that you follow |

Periods and uncertainties are in days, and times are full barycentric Julian dates. A number has at most nine decimal places. A list has `items` and `next`. Pass that as `?from=` for the following page, and `?limit=` for up to 50 items in place of 20.

## How reports are compared
Two reports **agree** at a ratio m:n, in lowest terms and from 1 to 4, if one underlying period goes m times into the first period, n times into the second, and a whole number of times into the time between their dips, all within the stated uncertainties. A link has `is_timing_ambiguous` if more than one whole number fits, which makes the timing weak evidence.

The **window** for the dip that's k periods from the reported one is `dip_time + k × period`, give or take `dip_time_uncertainty + |k| × period_uncertainty`.

## What's proved
- Comparing two reports gives a link exactly when they agree. The link's ratio is the simplest at which they do, it's marked ambiguous exactly when more than one whole number fits the timing, and both sides get the same link. So two honest reports of one planet, at such a ratio, always get one.
- A report shows a link to every other report on its star that agrees with it, and to no others. The ratio is written with its own period first.
- A watch rules out a period exactly when it covers a whole window. A planet with any period and timing within the uncertainties would then have dipped during it.
- Sorting a list of reports into signals puts each in exactly one. A chain of reports that agree connects each signal, and no report agrees with one in a later signal. Each begins with its earliest report, and they're in the order of those.
- A thread shows its signal's reports as they were posted. Each one's link is to the first above it that agrees, with its own period first in the ratio. Each is ruled out exactly when a no-dip covers one of its windows, and names the first such no-dip and that window. The thread has exactly the no-dips that rule out one of its periods.
- The search for a star's neighbors finds those that a look at every star would, given the distances. A thread has a flag for exactly those on which a report agrees with one of its own, and the flag names such a pair and their link.
- A star's threads are its signals, made from all of its stored reports and no-dips. A report from another star is never in one, and every report but the first shows a link. Any report's id leads to the thread that has it.
- A member's feed doesn't depend on what anyone else follows.
- No route saves a post under another member's account or name, edits a post, removes someone else's, or posts about an unknown star. None changes another member's follows or a star that they keep, removes or renames a star, or adds one under a name that's taken. These proofs trust the server library's store and sign-in, and the rules are also checked on every write.

## What's only tested
That each route sends what those functions return, as JSON and in pages. Which spellings count as one name. Distances on the sky, and that near stars are also near in declination. That a star is flagged only once, and the nearest first. The feed's order and pages, and that no other route gives away what a member follows. That accepted posts survive crashes and disk faults.

Quotas and the ranges of numbers are checked at run time. NOTES.md lists them.
