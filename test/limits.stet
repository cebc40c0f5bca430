// Takes two members of the built server to their limits, and checks that removing a star gives back
// just the room that it took.
import json { Json }
import settings
import web
import ./program { sign_in, start, stop }

data Saved is Json { id: Text }

const limit = 2_000
const posts_per_star = 50

const report =
  `{"period":10,"period_uncertainty":0.001,"dip_time":2460000,"dip_time_uncertainty":0.01}`

const no_dip = `{"start":2460003,"end":2460004}`

fn star_named(name: Str) -> Text {
  place = json.object().put("ra", 10).put("dec", 20)
  json.object().put("name", name).object("position", place).finish()
}

fn follow(member: web.Client, star: Str) {
  _ = member.request("/follows/{star}", web.Request { method: "PUT" })
}

fn fill_with_posts(member: web.Client, star: Str) {
  for _ in 0..posts_per_star {
    _ = member.post_json<Saved>("/stars/{star}/reports", report)
    _ = member.post_json<Saved>("/stars/{star}/no-dips", no_dip)
  }
}

fn check_refused(member: web.Client, path: Url, call: web.Request) {
  :response(response) = member.send(path, call) else panic("the server didn't answer")
  if response.status != 409 { panic("a member got past a limit") }
}

fn post_of(body: Str) -> web.Request {
  web.Request { method: "POST", body: :bytes("application/json", body) }
}

fn check_full(ann: web.Client, bob: web.Client, spare: Str) {
  check_refused(ann, "/stars", post_of(star_named("One too many")))
  check_refused(ann, "/stars/{spare}/reports", post_of(report))
  check_refused(ann, "/stars/{spare}/no-dips", post_of(no_dip))
  check_refused(bob, "/follows/{spare}", web.Request { method: "PUT" })
}

fn main() {
  url = settings.url("URL") else panic("URL isn't set")
  var server = start()
  (ann, bob) = (sign_in(url, "/join", "ann"), sign_in(url, "/join", "bob"))
  spare = bob.post_json<Saved>("/stars", star_named("Spare")).id
  stars = List.filled_by(limit, at => ann.post_json<Saved>("/stars", star_named("Star {at}")).id)
  for star in stars { follow(bob, star) }
  for star in stars[..limit / posts_per_star] { fill_with_posts(ann, star) }
  check_full(ann, bob, spare)

  // The removal has to find follows that were read back from the disk.
  stop(server)
  server = start()
  _ = ann.request("/stars/{stars[0]}", web.Request { method: "DELETE" })

  added = ann.post_json<Saved>("/stars", star_named("New")).id
  follow(bob, added)
  fill_with_posts(ann, added)
  check_full(ann, bob, spare)
  stop(server)
}
