// The requests that the scripts make, and the fields of the replies that they read. A request that
// is refused fails the script.
import json { Json }
import web

pub type Days = Decimal(9)

pub data Rhythm {
  period: Days,
  period_uncertainty: Days = 0,
  dip_time: Days = 2_460_000,
  dip_time_uncertainty: Days = 0,
}

pub data Saved { id: Text }
pub data Star { id: Text, name: Text }
pub data Window { cycle: Int }
pub data Ruling { by: Text, window: Window }
pub data Report { id: Text, author: Text, ruled_out: Ruling? }
pub data Pointer { thread: Text }
pub data Flag { star: Star }
pub data Ephemeris { more_windows: Int }

pub data Thread {
  reports: List<Report>,
  no_dips: List<Saved>,
  ruled_out_ephemerides: List<Text>,
  possibly_same_signal: List<Pointer>,
  possible_stray_light: List<Flag>,
}

pub data Page<T> { items: List<T>, next: Text? }

pub Rhythm is Json
pub Saved is Json
pub Star is Json
pub Report is Json
pub Ephemeris is Json
pub Thread is Json
pub Page<T: Json> is Json

// Returns the items on one page of a list.
pub fn read_page<T: Json + Owned>(member: web.Client, path: Url) -> List<T> {
  member.get_json<Page<T>>(path).items
}

// Every star is on the same spot.
pub fn star_json(name: Str) -> Text {
  place = json.object().put("ra", 10).put("dec", 20)
  json.object().put("name", name).object("position", place).finish()
}

pub const no_dip_json = `{"start":2460004,"end":2460006}`

// Returns the star's id.
pub fn add_star(member: web.Client, name: Str) -> Text {
  member.post_json<Saved>("/stars", star_json(name)).id
}

pub fn add_report(member: web.Client, star: Str, rhythm: Rhythm) {
  _ = member.post_json<Saved>("/stars/{star}/reports", json.encode(rhythm))
}

// Posts as many reports as a star can have, with each member of the team posting their share.
pub fn fill_with_reports(team: [web.Client], star: Str, rhythm_at: fn(Int) -> Rhythm) {
  for at in 0..posts_per_star {
    add_report(team[at / posts_per_member_and_star], star, rhythm_at(at))
  }
}

pub fn add_no_dip(member: web.Client, star: Str) {
  _ = member.post_json<Saved>("/stars/{star}/no-dips", no_dip_json)
}

pub fn follow(member: web.Client, star: Str) {
  _ = member.request("/follows/{star}", web.Request { method: "PUT" })
}

pub fn delete(member: web.Client, path: Url) {
  _ = member.request(path, web.Request { method: "DELETE" })
}

pub fn with_json(method: Str, body: Str) -> web.Request {
  web.Request { method, body: :bytes("application/json", body) }
}

// These are the limits in NOTES.md.
pub const posts_per_star = 500
pub const posts_per_member_and_star = 50
pub const posts_per_member = 2_000
pub const stars_per_member = 2_000
