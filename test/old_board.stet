// Opens a board that the server wrote when it took any name and any watch. Its member is "José". On
// Vega he reported 10 ± 0.001, 13 ± 0.001 and 12 ± 3 days, which were then one thread. On Deneb he
// reported 10 days, and ruled that out with a watch of 10,000.
import json
import web
import ./api { add_no_dip, delete, read_page, Report, Rhythm, Ruling, Saved, Star, Thread, Window }
import ./program { log_in, start_on, stop }

const old_files = embed "old_board/"

fn find_star(member: web.Client, name: Str) -> Text {
  read_page<Star>(member, "/stars?name={name}")[0].id
}

fn main() {
  server = start_on(old_files)
  member = log_in("José")
  (vega, deneb) = (find_star(member, "Vega"), find_star(member, "Deneb"))

  threads = read_page<Thread>(member, "/stars/{vega}/threads")
  if threads.map(thread => thread.reports.size) != [1, 2] { panic("the planets share a thread") }

  [watch] = read_page<Saved>(member, "/stars/{deneb}/no-dips") else panic("the watch is lost")
  ruling = read_page<Thread>(member, "/stars/{deneb}/threads")[0].reports[0].ruled_out
  if ruling != Ruling { by: watch.id, window: Window { cycle: -995 } } {
    panic("the watch doesn't rule out what it did")
  }

  rhythm = json.encode(Rhythm { period: 7 })
  if member.post_json<Report>("/stars/{deneb}/reports", rhythm).author != "José" {
    panic("the member has lost their name")
  }

  // The long watch doesn't get in the way of a new one, and can be withdrawn.
  add_no_dip(member, deneb)
  delete(member, "/no-dips/{watch.id}")

  delete(member, "/stars/{vega}")
  if read_page<Star>(member, "/stars").map(star => star.id) != [deneb] {
    panic("the wrong stars are left after a removal")
  }

  stop(server)
}
