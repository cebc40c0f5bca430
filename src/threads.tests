import tasks
import server/scenarios { TestClient }
import ./model
import ./rhythm { Days, Period, Uncertainty }
import ./samples { rhythm_of }
import ./scenes { add_report, add_star, post_report, read_page, sign_up, with_server }

with scenarios

test "a star has one thread for each signal, a page at a time" {
  with_server(() => {
    (ann, bo) = (sign_up("ann"), sign_up("bo"))
    star = add_star(ann, "Vega")
    inner = add_report(ann, star, period: 10, day: 0)
    outer = add_report(ann, star, period: 37, day: 0)
    double = add_report(bo, star, period: 20, day: 30)

    first = bo.get("/stars/{star}/threads?limit=1")
    expect first.int_at("items.size") == 1 and first.text_at("items.0.id") == inner
    expect first.int_at("items.0.reports.size") == 2
    expect first.text_at("items.0.reports.1.id") == double
    expect first.text_at("items.0.reports.1.link.report") == inner
    expect first.text_at("items.0.reports.1.link.ratio") == "2:1"

    rest = bo.get("/stars/{star}/threads?limit=1&from={first.text_at("next")}")
    expect rest.text_at("items.0.id") == outer and rest.json_at("next") == "null"
    expect bo.get("/stars/nothing/threads").status() == 404
  })
}

test "threads merge when a firm report links them, and part when it's withdrawn" {
  with_server(() => {
    ann = sign_up("ann")
    star = add_star(ann, "Vega")
    even = add_report(ann, star, period: 20, day: 0)
    odd = add_report(ann, star, period: 20, day: 10)
    expect ann.get("/threads/{odd}").text_at("id") == odd

    both = add_report(ann, star, period: 10, day: 40)
    merged = ann.get("/threads/{odd}")
    expect merged.text_at("id") == even and merged.int_at("reports.size") == 3
    expect merged.text_at("reports.2.link.report") == both

    expect ann.delete("/reports/{both}").status() == 204
    expect ann.get("/stars/{star}/threads").int_at("items.size") == 2
    expect ann.get("/threads/{both}").status() == 404
  })
}

test "members who report one signal at the same time share one thread" {
  with_server(() => {
    members = [sign_up("ann"), sign_up("bo"), sign_up("cy")]
    star = add_star(members[0], "Vega")
    _ = simulate(
      only: [],
      () => tasks.map(members, member => add_report(member, star, period: 10, day: 0)),
    )

    found = members[0].get("/stars/{star}/threads")
    expect found.int_at("items.size") == 1 and found.int_at("items.0.reports.size") == 3
  })
}

// A member and a fresh star, whose reports are called A, B, C and so on as they're posted.
data Lettered { member: TestClient, star: Text, ids: List<Text> = [] }

fn Lettered.new() -> Lettered {
  member = sign_up("ann")
  Lettered { member, star: add_star(member, "Vega") }
}

fn Lettered.post(edit self, period: (Period, Uncertainty), day: Days, within: Uncertainty = 0.01) {
  @ids.push(post_report(@member, @star, rhythm_of(period, (day, within))).text_at("id"))
}

fn Lettered.withdraw_last(edit self) {
  id = @ids.pop() else panic("there's a report")
  expect @member.delete("/reports/{id}").status() == 204
}

fn Lettered.letter(self, id: Str) -> Text {
  at = @ids.find_where(each => each == id) else panic("every report was posted here")
  "ABCDEFGH"[at..at + 1]
}

fn Lettered.shown(self) -> List<model.Thread> {
  read_page<model.Thread>(@member, "/stars/{@star}/threads")
}

fn Lettered.threads(self) -> List<Text> {
  @shown().map(thread => thread.reports.map(report => @letter(report.id)).join(""))
}

// Each thread's `possibly_same_signal`. "B: A 1:2 C" points to thread B, by a link from A to C, and
// a question mark after the ratio means that the timing is ambiguous.
fn Lettered.pointers(self) -> List<List<Text>> {
  @shown().map(thread => thread.possibly_same_signal.map(pointer => {
    ratio = pointer.link.ratio + if pointer.link.is_timing_ambiguous { "?" } else { "" }
    "{@letter(pointer.thread)}: {@letter(pointer.report)} {ratio} {@letter(pointer.link.report)}"
  }))
}

test "a rough guess that agrees with two planets joins only the sharper" {
  with_server(() => {
    var star = Lettered()
    star.post((10, 0.001), day: 0)
    star.post((13, 0.001), day: 3)
    star.post((12, 3), day: 120, within: 0.02)
    expect star.threads() == ["A", "BC"]
    expect star.pointers() == [["B: A 1:1 C"], ["A: C 1:1 A"]]

    guess = star.member.get("/reports/{star.ids[2]}")
    expect guess.int_at("links.size") == 2
    for at in 0..2 {
      expect guess.text_at("links.{at}.report") == star.ids[at]
      expect guess.text_at("links.{at}.ratio") == "1:1"
    }

    expect star.member.delete("/reports/{star.ids[1]}").status() == 204
    expect star.threads() == ["AC"]
    expect star.member.get("/threads/{star.ids[0]}").json_at("possibly_same_signal") == "[]"
  })
}

test "a rough report goes by the simpler ratio before the sharper report" {
  with_server(() => {
    var star = Lettered()
    star.post((10, 0.001), day: 0)
    star.post((20.6, 0.0001), day: 17.6)
    star.post((10, 0.5), day: 100, within: 0.02)
    expect star.threads() == ["AC", "B"]
    expect star.pointers() == [["B: C 1:2 B"], ["A: B 2:1 C"]]
  })
}

test "a report joins two threads only if it's good to a thousandth" {
  with_server(() => {
    var star = Lettered()
    star.post((2, 0.0001), day: 0)
    star.post((12, 0.0001), day: 0)
    star.post((4, 0.004), day: 0)
    expect star.threads() == ["ACB"]

    star.withdraw_last()
    star.post((4, 0.004000001), day: 0)
    expect star.threads() == ["AC", "B"]
    expect star.pointers() == [["B: C 1:3 B"], ["A: B 3:1 C"]]
  })
}

test "ambiguous timing puts a rough report in a thread only at 1:1" {
  with_server(() => {
    var star = Lettered()
    star.post((5.66, 0.05), day: -1610.5)
    star.post((11.38, 0.11), day: 215)
    expect star.threads() == ["A", "B"]
    expect star.pointers() == [["B: A 1:2? B"], ["A: B 2:1? A"]]

    star.post((5.67, 0.06), day: -700)
    expect star.threads() == ["AC", "B"]
    expect star.shown()[0].reports[1].link
      == model.Link { report: star.ids[0], ratio: "1:1", is_timing_ambiguous: true }
  })
}

test "guesses from one dip share a thread, which has the oldest one's id" {
  with_server(() => {
    var star = Lettered()
    for (name, period) in [("bo", (100, 40)), ("cy", (80, 30)), ("di", (130, 50))] {
      star.member = sign_up(name)
      star.post((Days(period.0), Days(period.1)), day: 0)
    }

    expect star.threads() == ["ABC"] and star.shown()[0].id == star.ids[0]
    expect star.pointers() == [[]]
  })
}

test "a thread points from its first report that agrees, to the other thread's oldest" {
  with_server(() => {
    var star = Lettered()
    for period in [1, 12, 4] { star.post((Days(period), 0), day: 0) }
    star.post((7, 0), day: 0)
    star.post((7, 0.5), day: 0)
    expect star.threads() == ["ACB", "DE"] and star.pointers() == [[], []]

    star.post((7, 1), day: 0)
    expect star.threads() == ["ACB", "DEF"]
    expect star.pointers() == [["D: C 1:2 F"], ["A: F 1:2 B"]]
  })
}

test "a thread points to threads that are on other pages, oldest first" {
  with_server(() => {
    var star = Lettered()
    for period in [11, 13, 17] { star.post((Days(period), 0), day: 0) }
    star.post((13, 4), day: 0)
    expect star.threads() == ["AD", "B", "C"]
    expect star.pointers() == [["B: D 1:1 B", "C: D 1:1 C"], ["A: B 1:1 D"], ["A: C 1:1 D"]]

    expect star.member.put("/follows/{star.star}", "").status() == 204
    for path in ["/feed", "/stars/{star.star}/threads"] {
      page = star.member.get("{path}?limit=1")
      expect page.text_at("items.0.possibly_same_signal.1.thread") == star.ids[2]
      next = star.member.get("{path}?limit=1&from={page.text_at("next")}")
      expect next.text_at("items.0.possibly_same_signal.0.thread") == star.ids[0]
    }
  })
}
