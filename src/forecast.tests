import server/scenarios { TestClient, anonymous }
import ./model { Ephemeris }
import ./rhythm { Days, Period }
import ./rows { put_star, report }
import ./samples { bad_dates, on_day, rhythm_of, two_periods }
import ./scenes {
  add_followed_star, add_no_dip, add_reports, add_star, dates, partial, read_page, sign_up, whole,
  window, with_server,
}

fn forecast_of(client: TestClient, start: Days, end: Days) -> List<Ephemeris> {
  read_page<Ephemeris>(client, "/forecast?{dates(start, end)}")
}

test "a follower is told when to watch, and seeing no dip then rules out just the ephemeris"
    with scenarios {
  with_server(() => {
    (ann, bob) = (sign_up("ann"), sign_up("bob"))
    star = add_star(ann, "Vega")
    ids = add_reports(ann, star, two_periods)
    _ = bob.put("/follows/{star}", "")
    before = bob.get("/threads/{ids[0]}")
    expect forecast_of(bob, 1410, 1410.2).map(each => (each.reports, each.windows))
      == [([ids[0], ids[1]], [whole(41, 1410.0023, 1410.1387)])]
    expect forecast_of(ann, 1410, 1410.2).is_empty()

    night = add_no_dip(bob, star, 1410, 1410.2)
    missed = read_page<Ephemeris>(bob, "/threads/{ids[0]}/ephemerides?{dates(1399, 1422)}")[0]
    expect missed.ruled_out
        == model.RuledOut { by: night, window: window(41, 1410.0023, 1410.1387) }
      and missed.windows.is_empty()
    thread = bob.get("/threads/{ids[0]}")
    for field in ["id", "star", "reports", "possibly_same_signal", "possible_stray_light"] {
      expect thread.json_at(field) == before.json_at(field)
    }

    expect thread.int_at("no_dips.size") == 1 and thread.text_at("no_dips.0.id") == night
    expect thread.json_at("ruled_out_ephemerides") == "[\"{ids[0]}\"]"
    expect forecast_of(bob, 1399, 1422).map(each => (each.id, each.windows))
      == [(ids[2], [whole(70, 1399.64, 1400.36), whole(71, 1419.635, 1420.365)])]

    _ = bob.delete("/no-dips/{night}")
    expect forecast_of(bob, 1399, 1422).map(each => (each.id, each.windows.map(it => it.cycle)))
      == [(ids[0], [40, 41, 42]), (ids[2], [70, 71])]
  })
}

// Returns what the forecast has for a member who follows one thread, whose own list has to agree.
fn planned(client: TestClient, thread: Str, start: Days, end: Days) -> List<Ephemeris> {
  listed = read_page<Ephemeris>(client, "/threads/{thread}/ephemerides?{dates(start, end)}")
  expect forecast_of(client, start, end) == listed.filter(each => not each.windows.is_empty())
  forecast_of(client, start, end)
}

const short_dip = rhythm_of((10, 0.001), (0, 0.01), duration: 0.1)

test "a night has the whole of each window whose middle it holds" with scenarios {
  with_server(() => {
    ann = sign_up("ann")
    star = add_followed_star(ann, "Vega")
    id = add_reports(ann, star, [short_dip])[0]
    _ = add_no_dip(ann, star, 1409.8, 1410.25)  // This misses 90 seconds, so it rules nothing out.

    nights: List<(Days, Days)> = [(1409.8, 1410.25), (1410, 1410.3), (1409.7, 1410)]
    for (start, end) in nights {
      expect planned(ann, id, start, end).map(each => (each.reports, each.windows))
        == [([id], [partial(141, 1409.799, 1410.201)])]
    }

    expect planned(ann, id, 1409.799, 1410.201)[0].windows == [whole(141, 1409.799, 1410.201)]
    expect planned(ann, id, 1410.000000001, 1410.3).is_empty()
    expect planned(ann, id, 1409.7, 1409.999999999).is_empty()
  })
}

test "another member's vague report with a long dip leaves a night's window in the forecast"
    with scenarios {
  with_server(() => {
    ann = sign_up("ann")
    star = add_followed_star(ann, "Vega")
    hers = add_reports(ann, star, [short_dip])[0]
    his = add_reports(sign_up("bob"), star, [rhythm_of((10, 1), (0, 1), duration: 5)])[0]
    expect planned(ann, hers, 1409.75, 1410.25).map(each => (each.reports, each.windows))
      == [([hers, his], [partial(141, 1407.349, 1412.651)])]
  })
}

fn more_windows(client: TestClient, start: Days, end: Days) -> Int {
  client.get("/forecast?{dates(start, end)}").int_at("items.0.more_windows")
}

test "a month's forecast counts the windows after its first 20" with scenarios {
  with_server(() => {
    ann = sign_up("ann")
    id = add_reports(ann, add_followed_star(ann, "Vega"), [
      rhythm_of((0.5, 0.000001), (0, 0.01)),
    ])[0]
    month = planned(ann, id, 1414, 1444)[0].windows
    expect month.map(each => each.cycle) == List.filled_by(20, at => 2828 + at)
    expect month.filter(each => each.is_partial) == [partial(2828, 1413.987172, 1414.012828)]
    expect more_windows(ann, 1414, 1444) == 41
    expect more_windows(ann, 1414, 1424) == 1
    expect more_windows(ann, 1414, 1423.5) == 0
    expect planned(ann, id, 1414, 1423.5)[0].windows[19].is_partial

    undated = ann.get("/threads/{id}/ephemerides")
    expect undated.json_at("items.0.windows") == "[]"
      and undated.int_at("items.0.more_windows") == 0
  })
}

test "the shortest period's windows are counted over all the dates that there are" with scenarios {
  with_server(() => {
    ann = sign_up("ann")
    id = add_reports(ann, add_followed_star(ann, "Vega"), [rhythm_of((0.000000001, 0), (0, 0))])[0]
    expect planned(ann, id, -60_000, 40_000)[0].windows.size == 20
    expect more_windows(ann, -60_000, 40_000) == 99_999_999_999_981
  })
}

test "a forecast needs a token and two good dates" with scenarios {
  with_server(() => {
    ann = sign_up("ann")
    for query in bad_dates { expect ann.get("/forecast?{query}").status() == 400 }
    expect ann.get("/forecast").status() == 400
    expect anonymous().get("/forecast?{dates(0, 1)}").status() == 401
  })
}

test "a forecast says what's wrong with its dates" with scenarios {
  with_server(() => {
    ann = sign_up("ann")
    expect ann.get("/forecast?{dates(1411, 1410)}").text_at("message")
      == "it needs a start before the end"
    expect ann.get("/forecast?start=2461410").text_at("field") == "end"
  })
}

// Each star has a report for each of its periods, with a dip on day 0.
fn board_of(stars: [List<Period>]) -> State {
  var state = State {}
  for number, periods in stars {
    star = "s{number}"
    put_star(edit state, star, "ann")
    state.follows.put(("ann", star), ())
    for at, period in periods {
      state.reports.insert("{star}r{at}", report("ann", star, period))
    }
  }

  state
}

fn ids_by_page(state: State, limit: pages.PageSize, max_posts: Size) -> List<List<Text>> {
  night = Dates { start: on_day(69.5), end: on_day(70.5) }
  var found = List<List<Text>>(), from = ""
  loop {
    page = page_of(state, "ann", night, pages.Wanted { from, limit }, max_posts)
    found.push(page.items.map(each => each.id))
    from = page.next else return found
  }
}

test "a page stops short after enough posts, and the pages together miss and repeat nothing" {
  state = board_of([[11, 13], [], [11, 13], [10, 7, 5], [11], [7]])
  expect ids_by_page(state, 20, max_posts: 2) == [[], [], ["s3r0", "s3r2", "s3r1"], ["s5r0"]]

  (limit, max_posts) = (each(1..6), each(1..11))
  all = ids_by_page(state, limit, max_posts)
  expect all.flat_map(page => page) == ["s3r0", "s3r2", "s3r1", "s5r0"]
  expect all.all(page => page.size <= limit)
}
