// Opens a board that the server wrote when a star's name could have a line break. Ann keeps and
// follows "c\nd". She reported 10 and 10.0019 days on it, and then three no-dips, of which the
// first and last rule out the reports' ephemeris.
import web
import ./api { add_no_dip, add_report, read_page, Rhythm, Saved, Star, Thread, with_json }
import ./program { log_in, start_on, stop }

const old_files = embed "old_name/"

fn check_thread(ann: web.Client, star: Str) {
  [thread] = read_page<Thread>(ann, "/feed") else panic("there isn't one thread")
  no_dips = read_page<Saved>(ann, "/stars/{star}/no-dips")
  if thread.no_dips != [no_dips[0], no_dips[2]] { panic("the thread has the wrong no-dips") }
  if thread.ruled_out_ephemerides != [thread.reports[1].id] { panic("the ephemeris isn't named") }
  if thread.reports.any(report => report.ruled_out is not none) { panic("a report is ruled out") }
}

fn main() {
  server = start_on(old_files)
  ann = log_in("ann")

  [star] = read_page<Star>(ann, "/stars?name=cd") else panic("the star isn't found")
  if star.name != "c\nd" { panic("the star has lost its name") }
  check_thread(ann, star.id)

  add_report(ann, star.id, Rhythm { period: 7 })
  add_no_dip(ann, star.id)
  _ = ann.request("/stars/{star.id}/position", with_json("PUT", `{"ra":1,"dec":1}`))
  if ann.get_json<Star>("/stars/{star.id}") != star { panic("a correction changed the name") }

  stop(server)
}
