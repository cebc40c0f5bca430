// Reads the built server's largest threads, on a spot where a pest has put all of their stars. The
// client takes a reply of up to 16 MiB.
import web
import ./api {
  add_report, add_star, Days, fill_with_reports, follow, posts_per_member_and_star, read_page,
  Rhythm, stars_per_member, Thread,
}
import ./program { join, join_team, start, stop }

// Each of its reports is a thread.
fn add_followed_star(follower: web.Client) {
  star = add_star(follower, "Crowded")
  follow(follower, star)
  for number in 0..posts_per_member_and_star {
    add_report(follower, star, Rhythm { period: Days(1_000 + number) })
  }
}

// Each has a report that agrees with every thread on the spot.
fn add_decoys(pest: web.Client) {
  vague = Rhythm { period: 1_000, period_uncertainty: 999 }
  for number in 0..stars_per_member { add_report(pest, add_star(pest, "Decoy {number}"), vague) }
}

// It's filled with rough reports of 10, 20, 30 and 40 days. Those of one period miss each other's
// dips, and the rest are so many years apart that their timing is ambiguous. So each is a thread,
// and may be the same signal as all those of the other periods.
fn add_star_of_guesses(team: [web.Client]) -> Text {
  star = add_star(team[0], "Guessed at")
  fill_with_reports(team, star, at => {
    multiple = at % 4 + 1
    Rhythm {
      period: Days(10 * multiple),
      period_uncertainty: Days(0.011) * multiple,
      dip_time: Days(2_370_000 + 30_000 * multiple) + Days(0.01) * (at / 4),
    }
  })

  star
}

fn check_feed(follower: web.Client) {
  threads = read_page<Thread>(follower, "/feed?limit=50")
  if threads.count(thread => not thread.possible_stray_light.is_empty()) != 50 {
    panic("a crowded star's threads aren't all in the feed, and flagged")
  }
}

fn check_guesses(reader: web.Client, star: Str) {
  threads = read_page<Thread>(reader, "/stars/{star}/threads?limit=50")
  if threads.count(thread => thread.possibly_same_signal.size == 375) != 50 {
    panic("a thread doesn't point to all those that it agrees with")
  }
}

fn main() {
  server = start()
  team = join_team()
  add_followed_star(team[0])
  add_decoys(join("pest"))
  guessed_at = add_star_of_guesses(team)

  check_feed(team[0])
  check_guesses(team[0], guessed_at)
  stop(server)
}
