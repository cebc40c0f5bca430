// Reads the built server's slowest forecasts and thread, as a member who follows all the stars that
// they may. The first few of those are as slow as a star can be.
import web
import ./api {
  add_report, add_star, Days, Ephemeris, fill_with_reports, follow, Page, read_page, Rhythm,
  stars_per_member, Thread,
}
import ./program { join, join_team, start, stop }

const slow_count = 5

// The dips are too vague to count the periods between. So each report is tried against all the
// others, and is an ephemeris of its own.
fn make_slow(team: [web.Client], star: Str) {
  fill_with_reports(team, star, at => Rhythm {
    period: 10,
    period_uncertainty: 0.001,
    dip_time: Days(2_450_005 + 10 * (at * 37 % 500)),
    dip_time_uncertainty: 11,
  })
}

// The night falls between the slow stars' dips, and has a dip of each other star.
fn check_night(follower: web.Client) {
  var sizes = List<Int>(), from = ""
  loop {
    page =
      follower.get_json<Page<Ephemeris>>("/forecast?start=2460009&end=2460011&limit=50&from={from}")
    sizes.push(page.items.size)
    from = page.next else break
  }

  if sizes[0] != 0 { panic("one page took all of the slow stars") }
  if sizes.sum() != stars_per_member - slow_count {
    panic("the forecast misses a star, or repeats one")
  }
}

fn check_longest_forecast(follower: web.Client) {
  page = read_page<Ephemeris>(follower, "/forecast?start=2400000&end=2500000&limit=50")
  if page.count(each => each.more_windows == 9_980) != 50 {
    panic("the windows of the longest forecast aren't all counted")
  }
}

// A slow star's batch of neighbors is the other slow stars. Every link to those has ambiguous
// timing, so its flags compare every pair.
fn check_slow_thread(reader: web.Client, star: Str) {
  [thread] = read_page<Thread>(reader, "/stars/{star}/threads") else panic("there isn't one thread")
  if thread.possible_stray_light.size != 4 { panic("a slow neighbor isn't flagged") }
}

fn main() {
  server = start()
  (team, follower) = (join_team(), join("follower"))
  stars = List.filled_by(stars_per_member, number => add_star(follower, "Followed {number}"))
  for star in stars { follow(follower, star) }
  for star in stars[..slow_count] { make_slow(team, star) }
  for star in stars[slow_count..] { add_report(follower, star, Rhythm { period: 10 }) }

  check_night(follower)
  check_longest_forecast(follower)
  check_slow_thread(follower, stars[0])
  stop(server)
}
