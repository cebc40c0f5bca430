// Opens a board that the server wrote when it took any name and any watch. Its member is "José". On
// Vega he reported 10 ± 0.001, 13 ± 0.001 and 12 ± 3 days, which were then one thread. On Deneb he
// reported 10 days, and ruled that out with a watch of 10,000.
import io
import json { Json }
import settings
import web
import ./program { sign_in, start, stop }

const old_files = embed "old_board/"

data Saved is Json { id: Text }
data Window { cycle: Int }
data Ruling { by: Text, window: Window }
data Report is Json { author: Text, ruled_out: Ruling? }
data Thread is Json { reports: List<Report> }
data Page<T> { items: List<T> }
Page<T: Json> is Json

fn find_star(member: web.Client, name: Str) -> Text {
  member.get_json<Page<Saved>>("/stars?name={name}").items[0].id
}

fn main() {
  url = settings.url("URL") else panic("URL isn't set")
  io.make_folders("data")
  for (name, contents) in old_files { io.save("data/{name}", contents) }
  server = start()
  member = sign_in(url, "/login", "José")
  (vega, deneb) = (find_star(member, "Vega"), find_star(member, "Deneb"))

  threads = member.get_json<Page<Thread>>("/stars/{vega}/threads").items
  if threads.map(thread => thread.reports.size) != [1, 2] { panic("the planets share a thread") }

  [watch] =
    member.get_json<Page<Saved>>("/stars/{deneb}/no-dips").items else panic("the watch is lost")
  ruling = member.get_json<Page<Thread>>("/stars/{deneb}/threads").items[0].reports[0].ruled_out
  if ruling != Ruling { by: watch.id, window: Window { cycle: -995 } } {
    panic("the watch doesn't rule out what it did")
  }

  rhythm = `{"period":7,"period_uncertainty":0,"dip_time":2460000,"dip_time_uncertainty":0}`
  if member.post_json<Report>("/stars/{deneb}/reports", rhythm).author != "José" {
    panic("the member has lost their name")
  }

  // The long watch doesn't get in the way of a new one, and can be withdrawn.
  _ = member.post_json<Saved>("/stars/{deneb}/no-dips", `{"start":2460004,"end":2460006}`)
  _ = member.request("/no-dips/{watch.id}", web.Request { method: "DELETE" })

  _ = member.request("/stars/{vega}", web.Request { method: "DELETE" })
  if member.get_json<Page<Saved>>("/stars").items.map(star => star.id) != [deneb] {
    panic("the wrong stars are left after a removal")
  }

  stop(server)
}
