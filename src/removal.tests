// What the rest of the board shows once a star is removed. stars.tests has who may remove one.
import tasks
import server/scenarios { TestClient, anonymous, kill, power_loss, start }
import server/two_worlds
import ./model { Ephemeris, NoDip, Star, Thread }
import ./samples { rhythm_of }
import ./scenes {
  add_no_dip, add_report, add_star, add_toi, dates, post_report, post_star, read_page, sign_up,
  whole, with_server,
}

with scenarios

fn report_on(client: TestClient, star: Str) -> Text { add_report(client, star, period: 10, day: 0) }

fn remove(keeper: TestClient, star: Str) { expect keeper.delete("/stars/{star}").status() == 204 }

// Returns the star that each item on a page is, or is about.
fn stars_on(client: TestClient, path: Str) -> List<Star> {
  if path.starts_with("/feed") {
    return read_page<Thread>(client, path).map(thread => thread.star)
  }

  read_page<Star>(client, path)
}

test "a removed star's posts are gone for good, and one that takes its name starts afresh" {
  with_server(() => {
    (ann, bob) = (sign_up("ann"), sign_up("bob"))
    star = add_toi(ann, "TOI-207")
    (report, no_dip) = (report_on(ann, star), add_no_dip(ann, star, 3, 4))
    _ = bob.put("/follows/{star}", "")
    remove(ann, star)

    for _ in 0..2 {
      for path in ["/reports/{report}", "/threads/{report}", "/threads/{report}/ephemerides"] {
        expect ann.get(path).status() == 404
      }

      for path in ["/reports/{report}", "/no-dips/{no_dip}"] {
        expect ann.delete(path).status() == 404
      }

      power_loss()
      start([])
    }

    added = post_star(bob, "toi-207", ra: 68.4155, dec: -51.9562)
    id = added.text_at("id")
    expect added.status() == 201 and id != star
    expect read_page<Thread>(bob, "/stars/{id}/threads").is_empty()
    expect read_page<NoDip>(bob, "/stars/{id}/no-dips").is_empty()
    expect read_page<Star>(bob, "/follows").is_empty()
  })
}

test "a removed star no longer flags its neighbor's thread" {
  with_server(() => {
    (ann, bob) = (sign_up("ann"), sign_up("bob"))
    path = "/threads/{report_on(bob, add_toi(bob, "TOI-270"))}"
    unflagged = bob.get(path).body
    mistake = add_toi(ann, "TOI-207")
    _ = report_on(ann, mistake)
    flagged = bob.get(path)
    expect flagged.int_at("possible_stray_light.size") == 1
    expect flagged.json_at("possible_stray_light.0.arcseconds").to_float() == 0.0

    remove(ann, mistake)
    expect bob.get(path).body == unflagged
      and bob.get(path).int_at("possible_stray_light.size") == 0
  })
}

// Ann adds X, Y and Z and reports on each, and Bob follows them.
fn add_followed_stars(ann: TestClient, bob: TestClient) -> List<Text> {
  stars = ["X", "Y", "Z"].map(name => add_toi(ann, name))
  for star in stars {
    _ = report_on(ann, star)
    _ = bob.put("/follows/{star}", "")
  }

  stars
}

test "a forecast goes on from a star that was removed" {
  with_server(() => {
    (ann, bob) = (sign_up("ann"), sign_up("bob"))
    stars = add_followed_stars(ann, bob)
    path = "/forecast?{dates(1409, 1411)}&limit=1"
    expect read_page<Ephemeris>(bob, path).map(each => each.star.name) == ["X"]
    rest = "{path}&from={bob.get(path).text_at("next")}"

    for star in stars[..2] { remove(ann, star) }
    expect read_page<Ephemeris>(bob, rest).map(each => (each.star.id, each.windows))
      == [(stars[2], [whole(141, 1409.849, 1410.151)])]
    expect bob.get(rest).json_at("next") == "null"
    for list in ["/follows", "/feed"] { expect stars_on(bob, list).map(star => star.name) == ["Z"] }
  })
}

test "the search, the follows and the feed go on from a star that was removed" {
  with_server(() => {
    (ann, bob) = (sign_up("ann"), sign_up("bob"))
    _ = add_followed_stars(ann, bob)
    path = each("/stars", "/follows", "/feed")
    all = stars_on(bob, path)
    next = bob.get("{path}?limit=2").text_at("next")

    // That's the star before the cursor, or the one after it.
    removed = all[each(1, 2)]
    remove(ann, removed.id)
    expect stars_on(bob, "{path}?from={next}") == all[2..].filter(star => star != removed)
  })
}

test "the keeper can't tell from removing a star whether anyone followed it" {
  two_worlds.run(with_server, worlds => {
    (ann, bob) = (sign_up("ann"), sign_up("bob"))
    star = add_toi(ann, "TOI-207")
    (report, _) = (report_on(ann, star), add_no_dip(ann, star, 3, 4))
    worlds.also_get(["/forecast?{dates(0, 100)}", "/threads/{report}/ephemerides?{dates(0, 100)}"])
    _ = worlds.secretly(
      owner: bob,
      outsiders: [ann, anonymous()],
      () => bob.put("/follows/{star}", ""),
    )
    _ = bob.get("/follows")  // This shows that the two worlds differ.
    remove(ann, star)
  })
}

fn read_board(client: TestClient) -> List<Text> {
  ["/stars", "/follows", "/feed", "/forecast?{dates(1409, 1411)}"].map(
    path => client.get(path).body
  )
}

test "whatever fails, a removal happens whole or not at all" {
  with_server(() => {
    (ann, bob) = (sign_up("ann"), sign_up("bob"))
    _ = add_followed_stars(ann, bob)
    without = read_board(bob)
    star = add_toi(ann, "TOI-207")
    (report, no_dip) = (report_on(ann, star), add_no_dip(ann, star, 3, 4))
    _ = bob.put("/follows/{star}", "")
    whole = read_board(bob)

    reply = simulate(() => ann.delete("/stars/{star}"))
    is_there = bob.get("/stars/{star}").status() == 200
    expect not (is_there and reply.end is :status(204))
    expect read_board(bob) == if is_there { whole } else { without }
    for path in ["/reports/{report}", "/no-dips/{no_dip}"] {
      expect bob.delete(path).status() == if is_there { 403 } else { 404 }
    }
  })
}

test "a post that races a removal either saves the star or is refused, and no follow is left" {
  with_server(() => {
    (ann, bob, cy) = (sign_up("ann"), sign_up("bob"), sign_up("cy"))
    star = add_toi(ann, "TOI-207")
    statuses = simulate(only: [], () => tasks.map_index(4, at => match at {
      0 => ann.delete("/stars/{star}").status()
      1 => post_report(bob, star, rhythm_of((10, 0), (0, 0))).status()
      2 => cy.put("/follows/{star}", "").status()
      else => cy.get("/feed").status()
    }))

    is_there = ann.get("/stars/{star}").status() == 200
    expect (statuses[0], statuses[1]) == if is_there { (409, 201) } else { (204, 404) }
    expect statuses[3] == 200
    for path in ["/follows", "/feed"] {
      expect stars_on(cy, path).size == if is_there { 1 } else { 0 }
    }
  })
}
