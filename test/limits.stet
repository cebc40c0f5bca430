// Takes two members of the built server to their limits, and checks that removing a star gives back
// just the room that it took.
import json
import web
import ./api {
  add_no_dip, add_report, add_star, delete, follow, no_dip_json, posts_per_member,
  posts_per_member_and_star, Rhythm, star_json, stars_per_member, with_json,
}
import ./program { join, start, stop }

const ten_days = Rhythm { period: 10, period_uncertainty: 0.001, dip_time_uncertainty: 0.01 }

fn fill_with_posts(member: web.Client, star: Str) {
  for _ in 0..posts_per_member_and_star {
    add_report(member, star, ten_days)
    add_no_dip(member, star)
  }
}

fn check_refused(member: web.Client, path: Url, call: web.Request) {
  :response(response) = member.send(path, call) else panic("the server didn't answer")
  if response.status != 409 { panic("a member got past a limit") }
}

fn check_full(ann: web.Client, bob: web.Client, spare: Str) {
  check_refused(ann, "/stars", with_json("POST", star_json("One too many")))
  check_refused(ann, "/stars/{spare}/reports", with_json("POST", json.encode(ten_days)))
  check_refused(ann, "/stars/{spare}/no-dips", with_json("POST", no_dip_json))
  check_refused(bob, "/follows/{spare}", web.Request { method: "PUT" })
}

fn main() {
  var server = start()
  (ann, bob) = (join("ann"), join("bob"))
  spare = add_star(bob, "Spare")
  stars = List.filled_by(stars_per_member, at => add_star(ann, "Star {at}"))
  for star in stars { follow(bob, star) }
  for star in stars[..posts_per_member / posts_per_member_and_star] { fill_with_posts(ann, star) }
  check_full(ann, bob, spare)

  // The removal has to find follows that were read back from the disk.
  stop(server)
  server = start()
  delete(ann, "/stars/{stars[0]}")

  added = add_star(ann, "New")
  follow(bob, added)
  fill_with_posts(ann, added)
  check_full(ann, bob, spare)
  stop(server)
}
