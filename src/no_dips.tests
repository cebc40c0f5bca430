import server/scenarios { TestClient }
import ./model { Ephemeris, RuledOut, Thread }
import ./samples { rhythm_of }
import ./scenes {
  add_followed_star, add_no_dip, add_report, add_star, dates, post_report, read, read_page, sign_up,
  whole, window, with_server,
}

with scenarios

test "a night with no dip rules out the half period and leaves the whole" {
  with_server(() => {
    (ann, bo) = (sign_up("ann"), sign_up("bo"))
    star = add_star(ann, "Vega")
    whole = add_report(ann, star, period: 10, day: 0)
    _ = add_report(ann, star, period: 5, day: 0)
    night = add_no_dip(bo, star, 14.9, 15.1)

    thread = ann.get("/threads/{whole}")
    expect not thread.json_at("reports.0").contains(`"ruled_out"`)
    expect thread.text_at("reports.1.ruled_out.by") == night
    expect thread.json_at("reports.1.ruled_out.window")
      == `{"cycle":3,"start":2460014.987000000,"end":2460015.013000000}`
    expect thread.int_at("no_dips.size") == 1 and thread.text_at("no_dips.0.author") == "bo"
  })
}

test "nothing is ruled out by parts of a window, or by a watch of another star" {
  with_server(() => {
    ann = sign_up("ann")
    star = add_star(ann, "Vega")
    report = add_report(ann, star, period: 5, day: 0)
    _ = add_no_dip(ann, star, 14.9, 15)
    _ = add_no_dip(ann, star, 15, 15.1)
    _ = add_no_dip(ann, add_star(ann, "Deneb"), 14.9, 15.1)

    thread = ann.get("/threads/{report}")
    expect not thread.contains(`"ruled_out"`) and thread.int_at("no_dips.size") == 0
    expect ann.get("/stars/{star}/no-dips").int_at("items.size") == 2
  })
}

test "a watch counts against later reports, until its author withdraws it" {
  with_server(() => {
    (ann, bo) = (sign_up("ann"), sign_up("bo"))
    star = add_star(ann, "Vega")
    night = add_no_dip(bo, star, 14.9, 15.1)
    report = add_report(ann, star, period: 5, day: 100)

    expect ann.delete("/no-dips/{night}").status() == 403
    expect ann.get("/threads/{report}").int_at("reports.0.ruled_out.window.cycle") == -17
    expect bo.delete("/no-dips/{night}").status() == 204
    expect not ann.get("/threads/{report}").contains(`"ruled_out"`)
  })
}

// Returns the ids of the no-dips and ruled-out ephemerides of a member's only thread, which has to
// be the same wherever it's read.
fn rulings(client: TestClient, star: Str, thread_id: Str) -> (List<Text>, List<Text>) {
  thread = client.get("/threads/{thread_id}")
  for list in ["/feed", "/stars/{star}/threads"] {
    expect client.get(list).body == "\{\"items\":[{thread.body}],\"next\":null}"
  }

  shown = read<Thread>(thread)
  (shown.no_dips.map(no_dip => no_dip.id), shown.ruled_out_ephemerides)
}

test "a thread has the no-dips that rule out its ephemeris, though its reports stand" {
  with_server(() => {
    ann = sign_up("ann")
    star = add_followed_star(ann, "Vega")
    (a, b) =
      (add_report(ann, star, period: 10, day: 0), add_report(ann, star, period: 10.0019, day: 0))
    (combined, forecast) = ("/threads/{a}/ephemerides", "/forecast?{dates(1409, 1411)}")
    expect read_page<Ephemeris>(ann, combined).map(each => each.reports) == [[b, a]]
    before = ann.get("/threads/{a}")

    first = add_no_dip(ann, star, 1410.11, 1410.16)
    _ = add_no_dip(ann, star, 1403, 1404)
    third = add_no_dip(ann, star, 1400.1, 1400.16)
    expect read_page<Ephemeris>(ann, combined)[0].ruled_out?.by == first
    expect read_page<Ephemeris>(ann, forecast).is_empty()
    expect ann.get("/threads/{a}").int_at("no_dips.size") == 2
    expect rulings(ann, star, a) == ([first, third], [b])
    expect ann.get("/threads/{a}").json_at("reports") == before.json_at("reports")
    expect before.json_at("ruled_out_ephemerides") == "[]"

    expect ann.delete("/reports/{b}").status() == 204
    expect rulings(ann, star, a) == ([], [])
    expect read_page<Ephemeris>(ann, forecast).map(each => (each.reports, each.windows))
      == [([a], [whole(141, 1409.849, 1410.151)])]
  })
}

test "each of a thread's ephemerides is ruled out by its own no-dip, and they're named oldest first" {
  with_server(() => {
    ann = sign_up("ann")
    star = add_followed_star(ann, "Vega")
    (a, b) = (add_report(ann, star, 10, day: 0), add_report(ann, star, 10.0019, day: 0))
    (c, d) = (add_report(ann, star, 20, day: 0), add_report(ann, star, 20.0019, day: 0))
    path = "/threads/{a}/ephemerides?{dates(1000, 2000)}"
    expect read_page<Ephemeris>(ann, path).map(each => each.reports) == [[b, a], [d, c]]

    first = add_no_dip(ann, star, 1400.05, 1400.085)
    expect rulings(ann, star, a) == ([first], [d])
    second = add_no_dip(ann, star, 1410.11, 1410.16)
    expect rulings(ann, star, a) == ([first, second], [b, d])
    expect read<Thread>(ann.get("/threads/{a}")).reports.all(report => report.ruled_out is none)

    both = read_page<Ephemeris>(ann, path)
    expect both.all(each => each.windows.is_empty() and each.more_windows == 0)
    expect both[0].ruled_out == RuledOut { by: second, window: window(141, 1410.1169, 1410.151) }
    expect both[1].ruled_out == RuledOut { by: first, window: window(70, 1400.053, 1400.08) }
  })
}

test "a no-dip rules out reports in each of its star's threads, and none on a flagged neighbor" {
  with_server(() => {
    ann = sign_up("ann")
    star = add_star(ann, "Vega")
    (a, b) = (add_report(ann, star, period: 10, day: 0), add_report(ann, star, period: 13, day: 0))
    z = add_report(ann, add_star(ann, "Near", dec: 20.01), period: 10, day: 0)
    night = add_no_dip(ann, star, -1, 1)

    threads = read_page<Thread>(ann, "/stars/{star}/threads")
    expect threads.map(thread => thread.id) == [a, b]
    for thread in threads {
      expect thread.no_dips.map(no_dip => no_dip.id) == [night]
      expect thread.ruled_out_ephemerides.is_empty()
      expect thread.reports[0].ruled_out == RuledOut { by: night, window: window(0, -0.01, 0.01) }
    }

    near = read<Thread>(ann.get("/threads/{z}"))
    expect near.reports[0].ruled_out is none and near.no_dips.is_empty()
    for (thread, other) in [(threads[0], z), (near, a)] {
      expect thread.possible_stray_light.map(flag => (flag.link.report, flag.link.ratio))
        == [(other, "1:1")]
    }
  })
}

test "a watch that's backward, in the future or of an unknown star is refused" {
  with_server(() => {
    ann = sign_up("ann")
    path = "/stars/{add_star(ann, "Vega")}/no-dips"
    expect ann.post(path, `{"start":2460001,"end":2460000}`).status() == 400
    expect ann.post(path, `{"start":2469999,"end":2470000}`).text_at("error") == "not_over"
    expect ann.post("/stars/nothing/no-dips", `{"start":2460000,"end":2460001}`).status() == 404
  })
}

test "a long watch into the future is refused for its length, or first for an unknown star" {
  with_server(() => {
    (ann, long) = (sign_up("ann"), `{"start":2460000,"end":2470000}`)
    refused = ann.post("/stars/{add_star(ann, "Vega")}/no-dips", long)
    expect refused.status() == 400 and refused.text_at("error") == "too_long"
    expect ann.post("/stars/nothing/no-dips", long).status() == 404
  })
}

test "a watch of more than 200 days is refused, and rules nothing out" {
  with_server(() => {
    ann = sign_up("ann")
    star = add_star(ann, "Vega")
    (path, report) = ("/stars/{star}/no-dips", add_report(ann, star, period: 10, day: 0))
    for body in [
      `{"start":2450044.8,"end":2460044.9}`,
      `{"start":2460000,"end":2460200.000000001}`,
    ] {
      refused = ann.post(path, body)
      expect refused.status() == 400 and refused.text_at("error") == "too_long"
    }

    expect ann.get(path).int_at("items.size") == 0
    expect not ann.get("/threads/{report}").contains(`"ruled_out"`)
    expect ann.post(path, `{"start":2460000,"end":2460200}`).status() == 201
  })
}

test "a watch has to cover the whole length of a dip" {
  with_server(() => {
    ann = sign_up("ann")
    star = add_star(ann, "Vega")
    report = post_report(ann, star, rhythm_of((5, 0.00001), (0, 0.001), duration: 0.125))
    path = "/threads/{report.text_at("id")}"
    _ = add_no_dip(ann, star, 49.998, 50.002)
    _ = add_no_dip(ann, star, 49.936400001, 50.0636)
    _ = add_no_dip(ann, star, 49.9364, 50.063599999)
    expect not ann.get(path).contains(`"ruled_out"`)

    whole = add_no_dip(ann, star, 49.9364, 50.0636)
    expect ann.get(path).text_at("reports.0.ruled_out.by") == whole
    expect ann.get(path).json_at("reports.0.ruled_out.window")
      == `{"cycle":10,"start":2460049.936400000,"end":2460050.063600000}`
  })
}
