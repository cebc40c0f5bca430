// Opens a board that the server wrote when a star's name could have a line break. Ann keeps and
// follows "c\nd". She reported 10 and 10.0019 days on it, and then three no-dips, of which the
// first and last rule out the reports' ephemeris.
import io
import json { Json }
import settings
import web
import ./program { sign_in, start, stop }

const old_files = embed "old_name/"

data Saved is Json { id: Text }
data Star is Json { id: Text, name: Text }
data Report { id: Text, ruled_out: json.RawJson? }

data Thread is Json {
  reports: List<Report>,
  no_dips: List<Saved>,
  ruled_out_ephemerides: List<Text>,
}

data Page<T> { items: List<T> }
Page<T: Json> is Json

fn check_thread(ann: web.Client, star: Str) {
  [thread] = ann.get_json<Page<Thread>>("/feed").items else panic("there isn't one thread")
  no_dips = ann.get_json<Page<Saved>>("/stars/{star}/no-dips").items
  if thread.no_dips != [no_dips[0], no_dips[2]] { panic("the thread has the wrong no-dips") }
  if thread.ruled_out_ephemerides != [thread.reports[1].id] { panic("the ephemeris isn't named") }
  if thread.reports.any(report => report.ruled_out is not none) { panic("a report is ruled out") }
}

fn main() {
  url = settings.url("URL") else panic("URL isn't set")
  io.make_folders("data")
  for (name, contents) in old_files { io.save("data/{name}", contents) }
  server = start()
  ann = sign_in(url, "/login", "ann")

  [star] = ann.get_json<Page<Star>>("/stars?name=cd").items else panic("the star isn't found")
  if star.name != "c\nd" { panic("the star has lost its name") }
  check_thread(ann, star.id)

  rhythm = `{"period":7,"period_uncertainty":0,"dip_time":2460000,"dip_time_uncertainty":0}`
  _ = ann.post_json<Saved>("/stars/{star.id}/reports", rhythm)
  _ = ann.post_json<Saved>("/stars/{star.id}/no-dips", `{"start":2460004,"end":2460006}`)
  place = web.Request { method: "PUT", body: :bytes("application/json", `{"ra":1,"dec":1}`) }
  _ = ann.request("/stars/{star.id}/position", place)
  if ann.get_json<Star>("/stars/{star.id}") != star { panic("a correction changed the name") }

  stop(server)
}
