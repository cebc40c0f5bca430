// Gives two neighboring stars as many posts as they can have, kills the built server, and reads
// them back.
import exec
import web
import ./api {
  add_no_dip, add_star, Days, fill_with_reports, posts_per_member_and_star, read_page, Rhythm,
  Thread,
}
import ./program { join_team, start, stop }

// Half of the reports are at half the period, and each no-dip rules those out.
fn add_full_star(team: [web.Client], name: Str) -> Text {
  star = add_star(team[0], name)
  fill_with_reports(team, star, at => Rhythm {
    period: if at % 2 == 0 { 10 } else { 5 },
    period_uncertainty: 0.001,
    dip_time: Days(2_460_000 + 10 * (at % posts_per_member_and_star)),
    dip_time_uncertainty: 0.01,
  })

  for member in team {
    for _ in 0..posts_per_member_and_star { add_no_dip(member, star) }
  }

  star
}

fn check_thread(reader: web.Client, star: Str, neighbor: Str) {
  [thread] = read_page<Thread>(reader, "/stars/{star}/threads") else panic("there isn't one thread")
  if thread.reports.size != 500 or thread.no_dips.size != 500 { panic("a post is lost") }
  if thread.reports.count(report => report.ruled_out is not none) != 250 {
    panic("the wrong periods are ruled out")
  }

  if thread.possible_stray_light.map(flag => flag.star.id) != [neighbor] {
    panic("the neighbor isn't flagged")
  }
}

fn main() {
  var server = start()
  team = join_team()
  (star, neighbor) = (add_full_star(team, "Faint"), add_full_star(team, "Bright"))

  _ = exec.stop(server, :kill, 0s)
  server = start()
  check_thread(team[0], star, neighbor)
  stop(server)
}
