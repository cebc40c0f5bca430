// Runs the built server with as many posts as two neighboring stars can have, and kills it. Then
// one member crowds another's star, and a star beside it is filled with rough guesses. Last, a
// member who follows all the stars that they may reads their forecast. This starts in an empty
// folder, with the program's path in PROGRAM and its address in URL.
import exec
import web
import ./api {
  add_no_dip, add_report, add_star, Days, Ephemeris, follow, Page, posts_per_member_and_star,
  posts_per_star, read_page, Rhythm, Star, stars_per_member, Thread,
}
import ./program { join, start, stop }

// Half of the reports are at half the period, and each no-dip rules those out.
fn add_full_star(members: [web.Client], name: Str) -> Text {
  star = add_star(members[0], name, ra: 10)
  for member in members {
    for number in 0..posts_per_member_and_star {
      rhythm = Rhythm {
        period: if number % 2 == 0 { 10 } else { 5 },
        period_uncertainty: 0.001,
        dip_time: Days(2_460_000 + 10 * number),
        dip_time_uncertainty: 0.01,
      }

      add_report(member, star, rhythm)
      add_no_dip(member, star)
    }
  }

  star
}

// The pest puts all of their stars on one spot, each with a report that agrees with every thread
// there. The follower's client takes a reply of up to 16 MiB.
fn read_crowded_feed(follower: web.Client, pest: web.Client) {
  star = add_star(follower, "Crowded", ra: 50)
  follow(follower, star)
  for number in 0..posts_per_member_and_star {
    add_report(follower, star, Rhythm { period: Days(1_000 + number) })
  }

  for number in 0..stars_per_member {
    add_report(pest, add_star(pest, "Decoy {number}", ra: 50), Rhythm {
      period: 1_000,
      period_uncertainty: 999,
    })
  }

  threads = read_page<Thread>(follower, "/feed?limit=50")
  if threads.count(thread => not thread.possible_stray_light.is_empty()) != 50 {
    panic("a crowded star's threads aren't all in the feed, and flagged")
  }
}

// This fills a star on the crowded spot with rough reports of 10, 20, 30 and 40 days. Those of one
// period miss each other's dips, and the rest are so many years apart that their timing is
// ambiguous. So each is a thread, and may be the same signal as all those of the other periods.
fn read_star_of_guesses(members: [web.Client]) {
  star = add_star(members[0], "Guessed at", ra: 50)
  for number in 0..posts_per_star {
    multiple = number % 4 + 1
    rhythm = Rhythm {
      period: Days(10 * multiple),
      period_uncertainty: Days(0.011) * multiple,
      dip_time: Days(2_370_000 + 30_000 * multiple) + Days(0.01) * (number / 4),
      dip_time_uncertainty: 0,
    }

    add_report(members[number / posts_per_member_and_star], star, rhythm)
  }

  threads = read_page<Thread>(members[0], "/stars/{star}/threads?limit=50")
  if threads.count(thread => thread.possibly_same_signal.size == 375) != 50 {
    panic("a thread doesn't point to all those that it agrees with")
  }
}

// The first stars are as slow as can be. Their reports' dips are too vague to count the periods
// between, so each is tried against all the others, and the night falls between their dips.
fn read_long_forecast(follower: web.Client, members: [web.Client]) {
  slow_stars = 5
  for number in 0..stars_per_member {
    star = add_star(follower, "Followed {number}", ra: 100)
    follow(follower, star)
    if number >= slow_stars {
      add_report(follower, star, Rhythm { period: 10 })
      continue
    }

    for at in 0..posts_per_star {
      rhythm = Rhythm {
        period: 10,
        period_uncertainty: 0.001,
        dip_time: Days(2_450_005 + 10 * (at * 37 % 500)),
        dip_time_uncertainty: 11,
      }

      add_report(members[at / posts_per_member_and_star], star, rhythm)
    }
  }

  var sizes = List<Int>(), from = ""
  loop {
    page =
      follower.get_json<Page<Ephemeris>>("/forecast?start=2460009&end=2460011&limit=50&from={from}")
    sizes.push(page.items.size)
    from = page.next else break
  }

  if sizes[0] != 0 { panic("one page took all of the slow stars") }
  if sizes.sum() != stars_per_member - slow_stars {
    panic("the forecast misses a star, or repeats one")
  }
}

// A slow star has an ephemeris for each report, and its neighbors are the other slow stars. Every
// link to those has ambiguous timing, so its flags compare every pair.
fn read_slow_star(follower: web.Client) {
  star = read_page<Star>(follower, "/follows?limit=1")[0].id
  [thread] =
    read_page<Thread>(follower, "/stars/{star}/threads") else panic("there isn't one thread")
  if thread.possible_stray_light.size != 4 { panic("a slow neighbor isn't flagged") }

  page = follower.get_json<Page<Ephemeris>>("/forecast?start=2400000&end=2500000&limit=50")
  if page.items.count(each => each.more_windows == 9_980) != 50 {
    panic("the windows of the longest forecast aren't all counted")
  }
}

fn main() {
  var server = start()
  members =
    List.filled_by(posts_per_star / posts_per_member_and_star, number => join("member{number}"))
  (star, neighbor) = (add_full_star(members, "Faint"), add_full_star(members, "Bright"))

  _ = exec.stop(server, :kill, 0s)
  server = start()
  [thread] =
    read_page<Thread>(members[0], "/stars/{star}/threads") else panic("there isn't one thread")
  if thread.reports.size != 500 or thread.no_dips.size != 500 { panic("a post is lost") }
  if thread.reports.count(report => report.ruled_out is not none) != 250 {
    panic("the wrong periods are ruled out")
  }

  if thread.possible_stray_light.map(flag => flag.star.id) != [neighbor] {
    panic("the neighbor isn't flagged")
  }

  read_crowded_feed(members[0], join("pest"))
  read_star_of_guesses(members)
  follower = join("follower")
  read_long_forecast(follower, members)
  read_slow_star(follower)

  stop(server)
}
