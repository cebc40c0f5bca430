import server/scenarios { TestClient, anonymous }
import ./model
import ./samples { bad_dates, rhythm_of, two_periods }
import ./scenes {
  add_no_dip, add_reports, add_star, dates, partial, read_page, sign_up, whole, with_server,
}

with scenarios

fn of_thread(client: TestClient, report: Str, query: Str = "") -> List<model.Ephemeris> {
  read_page<model.Ephemeris>(client, "/threads/{report}/ephemerides?{query}")
}

test "reports of one period are combined, and double the period stands apart" {
  with_server(() => {
    ann = sign_up("ann")
    star = add_star(ann, "Vega")
    ids = add_reports(ann, star, two_periods)
    both = of_thread(ann, ids[0], dates(1400, 1420.1))
    expect both.map(each => each.reports) == [[ids[0], ids[1]], [ids[2]]]
    expect both.all(each => each.id == each.reports[0] and each.thread == ids[0])
    expect both.all(each => each.star.id == star and each.ruled_out is none)

    expect both[0].rhythm
      == rhythm_of((10.0005, 0.0002), (1000.05, 0.01), duration: 0.1).prediction()
    expect both[0].windows == [
      whole(40, 1400.002, 1400.138),
      whole(41, 1410.0023, 1410.1387),
      partial(42, 1420.0026, 1420.1394),
    ]
    expect both[1].rhythm == two_periods[2].prediction()
    expect both[1].windows == [partial(70, 1399.64, 1400.36), partial(71, 1419.635, 1420.365)]
    expect of_thread(ann, ids[2], dates(1400, 1420.1)) == both

    last = ann.get("/threads/{ids[0]}/ephemerides?limit=1&from={ids[0]}")
    expect last.text_at("items.0.id") == ids[2] and last.json_at("next") == "null"
    expect not last.contains("duration") and not last.contains("ruled_out")
  })
}

test "a report that's ruled out is in no ephemeris, and still names the thread" {
  with_server(() => {
    ann = sign_up("ann")
    star = add_star(ann, "Vega")
    ids = add_reports(ann, star, two_periods)
    _ = add_no_dip(ann, star, 9.9, 10.1)
    left = of_thread(ann, ids[0])
    expect left.map(each => each.reports) == [[ids[1]], [ids[2]]]
    expect left.map(each => each.rhythm) == two_periods[1..].map(rhythm => rhythm.prediction())
    expect left.all(each => each.thread == ids[0])
  })
}

test "a thread whose only report is ruled out has no ephemerides" {
  with_server(() => {
    ann = sign_up("ann")
    star = add_star(ann, "Vega")
    ids = add_reports(ann, star, [rhythm_of((5, 0.00001), (0, 0.001), duration: 0.125)])
    _ = add_no_dip(ann, star, 49.936400001, 50.0636)
    expect of_thread(ann, ids[0]).size == 1
    _ = add_no_dip(ann, star, 49.9364, 50.0636)
    expect of_thread(ann, ids[0]).is_empty()
  })
}

test "two reports stay apart until a third settles the count of periods between them" {
  with_server(() => {
    ann = sign_up("ann")
    star = add_star(ann, "Vega")
    ids = add_reports(ann, star, [
      rhythm_of((3, 0.002), (-5000, 0.01)),
      rhythm_of((3, 0.003), (1000.6, 0.01)),
    ])
    expect of_thread(ann, ids[1]).map(each => each.reports) == [[ids[0]], [ids[1]]]

    between = add_reports(ann, star, [rhythm_of((3, 0.003), (-4699.97, 0.01))])[0]
    settled = of_thread(ann, ids[1])
    expect settled.map(each => each.reports) == [[ids[0], between, ids[1]]]
    expect settled[0].rhythm == rhythm_of((3.0003, 0.00001), (1000.6, 0.01)).prediction()
  })
}

test "where each pair agrees and the three don't, the nearer one joins" {
  with_server(() => {
    ann = sign_up("ann")
    ids = add_reports(ann, add_star(ann, "Vega"), [
      rhythm_of((10, 0.001), (1000, 0.01)),
      rhythm_of((10, 0.002), (1500.04, 0.01)),
      rhythm_of((10, 0.002), (500.04, 0.01)),
    ])
    both = of_thread(ann, ids[0])
    expect both.map(each => each.reports) == [[ids[0], ids[2]], [ids[1]]]
    expect both[0].rhythm == rhythm_of((9.9993, 0.0003), (1000, 0.01)).prediction()
  })
}

test "the sharpest report starts an ephemeris, and of two that are as near, the older joins first" {
  with_server(() => {
    ann = sign_up("ann")
    ids = add_reports(ann, add_star(ann, "Vega"), [
      rhythm_of((100, 40), (0, 0.01)),
      rhythm_of((80, 30), (0.01, 0.01)),
      rhythm_of((130, 50), (0, 0.01)),
    ])
    all = of_thread(ann, ids[0])
    expect all.map(each => each.reports) == [[ids[1], ids[0], ids[2]]]
    expect all[0].id == ids[1] and all[0].thread == ids[0]
    expect all[0].rhythm == rhythm_of((95, 15), (0.005, 0.005)).prediction()
  })
}

test "the first 20 windows are listed, and none without dates" {
  with_server(() => {
    ann = sign_up("ann")
    ids = add_reports(ann, add_star(ann, "Vega"), [rhythm_of((0.001, 0), (0, 0))])
    cycles = of_thread(ann, ids[0], dates(1410, 1410.2))[0].windows.map(each => each.cycle)
    expect cycles == List.filled_by(20, at => 1_410_000 + at)
    expect of_thread(ann, ids[0], dates(-60_000, 40_000))[0].windows.size == 20
    expect ann.get("/threads/{ids[0]}/ephemerides").json_at("items.0.windows") == "[]"
  })
}

// These windows overlap, so going on from the last one's end would skip some.
test "the windows that were counted can be read by starting at the last one's middle" {
  with_server(() => {
    ann = sign_up("ann")
    id = add_reports(ann, add_star(ann, "Vega"), [rhythm_of((0.5, 0.001), (0, 0.01))])[0]
    var page = of_thread(ann, id, dates(1414, 1444))[0], cycles = page.windows.map(it => it.cycle)
    for more in [41, 22, 3] {
      expect page.more_windows == more
      middle = (page.windows[19].start + page.windows[19].end).div(2, :down)
      page = of_thread(ann, id, "start={middle}&end=2461444")[0]
      cycles.extend(page.windows[1..].map(it => it.cycle))
    }

    expect page.more_windows == 0 and cycles == List.filled_by(61, at => 2828 + at)
  })
}

test "bad dates, an unknown thread and a stranger are refused" {
  with_server(() => {
    ann = sign_up("ann")
    path = "/threads/{add_reports(ann, add_star(ann, "Vega"), two_periods)[0]}/ephemerides"
    for query in bad_dates { expect ann.get("{path}?{query}").status() == 400 }
    expect anonymous().get(path).status() == 401
    expect ann.get("/threads/nothing/ephemerides").status() == 404
  })
}

test "dates that are backward or alone get one message, even if the thread is unknown" {
  with_server(() => {
    ann = sign_up("ann")
    for thread in [add_reports(ann, add_star(ann, "Vega"), two_periods)[0], "nothing"] {
      for query in [dates(1411, 1410), "start=2461410"] {
        refused = ann.get("/threads/{thread}/ephemerides?{query}")
        expect refused.status() == 400
        expect refused.text_at("message")
          == "start and end go together, and start must be before end"
      }
    }
  })
}
