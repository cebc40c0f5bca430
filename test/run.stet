// Runs the built server with as many posts as two neighboring stars can have, and kills it. Then
// one member crowds another's star, and a star beside it is filled with rough guesses. Last, a
// member who follows all the stars that they may reads their forecast. This starts in an empty
// folder, with the program's path in PROGRAM and its address in URL.
import exec
import json { Json }
import settings
import web
import ./program { sign_in, start, stop }

type Days = Decimal(9)

data Saved is Json { id: Text }

data Rhythm is Json {
  period: Days,
  period_uncertainty: Days,
  dip_time: Days,
  dip_time_uncertainty: Days,
}

data Ruling { by: Text }
data Report { ruled_out: Ruling? }
data Flag { star: Saved }
data Pointer { thread: Text }

data Thread {
  reports: List<Report>,
  no_dips: List<Saved>,
  possibly_same_signal: List<Pointer>,
  possible_stray_light: List<Flag>,
}

data Stars is Json { items: List<Saved> }
data Threads is Json { items: List<Thread> }
data Ephemeris { more_windows: Int }
data Forecast is Json { items: List<Ephemeris>, next: Text? }

const member_count = 10
const posts_per_member = 50
const stars_per_member = 2_000

fn add_star(member: web.Client, name: Str, ra: Int) -> Text {
  place = json.object().put("ra", ra).put("dec", 20)
  body = json.object().put("name", name).object("position", place).finish()
  member.post_json<Saved>("/stars", body).id
}

// Half of the reports are at half the period, and each no-dip rules those out.
fn add_full_star(members: [web.Client], name: Str) -> Text {
  star = add_star(members[0], name, ra: 10)
  for member in members {
    for number in 0..posts_per_member {
      rhythm = Rhythm {
        period: if number % 2 == 0 { 10 } else { 5 },
        period_uncertainty: 0.001,
        dip_time: Days(2_460_000 + 10 * number),
        dip_time_uncertainty: 0.01,
      }

      _ = member.post_json<Saved>("/stars/{star}/reports", json.encode(rhythm))
      _ = member.post_json<Saved>("/stars/{star}/no-dips", `{"start":2460004,"end":2460006}`)
    }
  }

  star
}

fn add_report(member: web.Client, star: Str, period: Days, period_uncertainty: Days) {
  rhythm = Rhythm { period, period_uncertainty, dip_time: 2_460_000, dip_time_uncertainty: 0 }
  _ = member.post_json<Saved>("/stars/{star}/reports", json.encode(rhythm))
}

// The pest puts all of their stars on one spot, each with a report that agrees with every thread
// there. The follower's client takes a reply of up to 16 MiB.
fn read_crowded_feed(follower: web.Client, pest: web.Client) {
  star = add_star(follower, "Crowded", ra: 50)
  _ = follower.request("/follows/{star}", web.Request { method: "PUT" })
  for number in 0..posts_per_member { add_report(follower, star, Days(1_000 + number), 0) }
  for number in 0..stars_per_member {
    add_report(pest, add_star(pest, "Decoy {number}", ra: 50), 1_000, 999)
  }

  threads = follower.get_json<Threads>("/feed?limit=50").items
  if threads.count(thread => not thread.possible_stray_light.is_empty()) != 50 {
    panic("a crowded star's threads aren't all in the feed, and flagged")
  }
}

// This fills a star on the crowded spot with rough reports of 10, 20, 30 and 40 days. Those of one
// period miss each other's dips, and the rest are so many years apart that their timing is
// ambiguous. So each is a thread, and may be the same signal as all those of the other periods.
fn read_star_of_guesses(members: [web.Client]) {
  star = add_star(members[0], "Guessed at", ra: 50)
  for number in 0..member_count * posts_per_member {
    multiple = number % 4 + 1
    rhythm = Rhythm {
      period: Days(10 * multiple),
      period_uncertainty: Days(0.011) * multiple,
      dip_time: Days(2_370_000 + 30_000 * multiple) + Days(0.01) * (number / 4),
      dip_time_uncertainty: 0,
    }

    _ = members[number / posts_per_member].post_json<Saved>(
      "/stars/{star}/reports",
      json.encode(rhythm),
    )
  }

  threads = members[0].get_json<Threads>("/stars/{star}/threads?limit=50").items
  if threads.count(thread => thread.possibly_same_signal.size == 375) != 50 {
    panic("a thread doesn't point to all those that it agrees with")
  }
}

// The first stars are as slow as can be. Their reports' dips are too vague to count the periods
// between, so each is tried against all the others, and the night falls between their dips.
fn read_long_forecast(follower: web.Client, members: [web.Client]) {
  slow_stars = 5
  for number in 0..stars_per_member {
    star = add_star(follower, "Followed {number}", ra: 100)
    _ = follower.request("/follows/{star}", web.Request { method: "PUT" })
    if number >= slow_stars {
      add_report(follower, star, 10, 0)
      continue
    }

    for at in 0..member_count * posts_per_member {
      rhythm = Rhythm {
        period: 10,
        period_uncertainty: 0.001,
        dip_time: Days(2_450_005 + 10 * (at * 37 % 500)),
        dip_time_uncertainty: 11,
      }

      _ = members[at / posts_per_member].post_json<Saved>(
        "/stars/{star}/reports",
        json.encode(rhythm),
      )
    }
  }

  var sizes = List<Int>(), from = ""
  loop {
    page = follower.get_json<Forecast>("/forecast?start=2460009&end=2460011&limit=50&from={from}")
    sizes.push(page.items.size)
    from = page.next else break
  }

  if sizes[0] != 0 { panic("one page took all of the slow stars") }
  if sizes.sum() != stars_per_member - slow_stars {
    panic("the forecast misses a star, or repeats one")
  }
}

// A slow star has an ephemeris for each report, and its neighbors are the other slow stars. Every
// link to those has ambiguous timing, so its flags compare every pair.
fn read_slow_star(follower: web.Client) {
  star = follower.get_json<Stars>("/follows?limit=1").items[0].id
  [thread] =
    follower.get_json<Threads>("/stars/{star}/threads").items else panic("there isn't one thread")
  if thread.possible_stray_light.size != 4 { panic("a slow neighbor isn't flagged") }

  page = follower.get_json<Forecast>("/forecast?start=2400000&end=2500000&limit=50")
  if page.items.count(each => each.more_windows == 9_980) != 50 {
    panic("the windows of the longest forecast aren't all counted")
  }
}

fn main() {
  url = settings.url("URL") else panic("URL isn't set")
  var server = start()
  members = List.filled_by(member_count, number => sign_in(url, "/join", "member{number}"))
  (star, neighbor) = (add_full_star(members, "Faint"), add_full_star(members, "Bright"))

  _ = exec.stop(server, :kill, 0s)
  server = start()
  [thread] =
    members[0].get_json<Threads>("/stars/{star}/threads").items else panic("there isn't one thread")
  if thread.reports.size != 500 or thread.no_dips.size != 500 { panic("a post is lost") }
  if thread.reports.count(report => report.ruled_out is not none) != 250 {
    panic("the wrong periods are ruled out")
  }

  if thread.possible_stray_light.map(flag => flag.star.id) != [neighbor] {
    panic("the neighbor isn't flagged")
  }

  read_crowded_feed(members[0], sign_in(url, "/join", "pest"))
  read_star_of_guesses(members)
  follower = sign_in(url, "/join", "follower")
  read_long_forecast(follower, members)
  read_slow_star(follower)

  stop(server)
}
