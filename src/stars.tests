import tasks
import server/scenarios { TestClient, anonymous }
import ./samples { rhythm_of }
import ./scenes { add_no_dip, add_report, add_toi, post_report, post_star, sign_up, with_server }

with scenarios

test "a star is added once, however its name is spelled" {
  with_server(() => {
    added = post_star(sign_up("ann"), "TIC 123")
    expect added.status() == 201 and added.text_at("name") == "TIC 123"
    expect post_star(sign_up("bo"), "tic123").status() == 409
  })
}

const controls: [Str] = ["\t", "\n", "\u{0}", "\u{1}", "\u{7f}"]

const blanks: [Str] = [
  "\u{a0}",
  "\u{2009}",
  "\u{202f}",
  "\u{3000}",
  "\u{200b}",
  "\u{feff}",
  "\u{fff9}",
  "\u{2800}",
]

test "a name that was pasted with another kind of space or blank is the same star" {
  with_server(() => {
    ann = sign_up("ann")
    _ = post_star(ann, "TIC 1")
    for blank in blanks { expect post_star(ann, "TIC{blank}1").status() == 409 }
  })
}

test "a search ignores blanks and controls" {
  with_server(() => {
    ann = sign_up("ann")
    star = post_star(ann, "TIC 1").text_at("id")
    for unseen in blanks + controls {
      expect ann.get("/stars?name=TIC{unseen.percent_encode()}1").text_at("items.0.id") == star
    }
  })
}

test "a name needs a visible character" {
  with_server(() => {
    ann = sign_up("ann")
    for unseen in blanks + controls { expect post_star(ann, unseen).status() == 400 }
    for unseen in ["\u{200b}", "\u{0}"] {
      expect post_star(ann, unseen).text_at("message") == "name: must have a visible character"
    }
  })
}

test "a name takes up to 100 bytes" {
  with_server(() => {
    (ann, longest) = (sign_up("ann"), "\u{e9}".repeat(50))
    expect post_star(ann, longest).status() == 201
    refused = post_star(ann, longest + "x")
    expect refused.status() == 400
    expect refused.text_at("message") == "name: must be a name of at most 100 bytes"
  })
}

test "a name that could garble a terminal is refused, even if it's also taken" {
  with_server(() => {
    ann = sign_up("ann")
    for name in ["a\u{1b}[2Jb", "c\nd", "e\tf", "g\u{0}h", "m\u{9b}n", "k\u{202e}l"] {
      refused = post_star(ann, name)
      expect refused.status() == 400 and not refused.contains(name)
    }

    expect ann.get("/stars").int_at("items.size") == 0
    for name in ["TOI-270", "π¹ Gru", "TIC 1"] { expect post_star(ann, name).status() == 201 }
    for control in controls { expect post_star(ann, "TIC{control}1").status() == 400 }
    expect post_star(ann, "TOI-270\n").status() == 400
    taken = post_star(ann, "TOI\u{a0}-270")
    expect taken.status() == 409 and taken.text_at("error") == "star_exists"
  })
}

test "a name that was pasted from a typeset page is the same star" {
  with_server(() => {
    ann = sign_up("ann")
    for (typed, pasted) in [("BD-20 307", "BD\u{2212}20 307"), ("π1 Gru", "π¹ Gru")] {
      star = post_star(ann, typed).text_at("id")
      expect post_star(ann, pasted).status() == 409
      expect ann.get("/stars?name={pasted.percent_encode()}").text_at("items.0.id") == star
    }

    for other in ["BD+20 307", "π² Gru"] { expect post_star(ann, other).status() == 201 }
  })
}

test "of those who add one star at the same time, just one succeeds" {
  with_server(() => {
    tries = [
      (sign_up("ann"), "TIC 1"),
      (sign_up("bo"), "tic\u{a0}1"),
      (sign_up("cy"), "TIC\u{2009}1"),
    ]
    statuses = simulate(
      only: [],
      () => tasks.map(tries, ((member, name)) => post_star(member, name).status()),
    )
    expect statuses.sorted() == [201, 409, 409]
    expect tries[0].0.get("/stars").int_at("items.size") == 1
  })
}

test "a star needs a member, a name and a place on the sky" {
  with_server(() => {
    ann = sign_up("ann")
    expect post_star(anonymous(), "Vega").status() == 401
    expect post_star(ann, " ").status() == 400
    expect ann.post("/stars", `{"name":"Vega","position":{"ra":360,"dec":0}}`).status() == 400
    expect ann.post("/stars", `{"name":"Vega","position":{"ra":0,"dec":-90.1}}`).status() == 400
  })
}

test "stars are found by the start of their name, a page at a time" {
  with_server(() => {
    ann = sign_up("ann")
    for name in ["TIC 2", "Vega", "TIC 1"] { expect post_star(ann, name).status() == 201 }

    first = ann.get("/stars?name=tic&limit=1")
    expect first.text_at("items.0.name") == "TIC 1"
    rest = ann.get("/stars?name=tic&from={first.text_at("next")}")
    expect rest.int_at("items.size") == 1 and rest.text_at("items.0.name") == "TIC 2"
    expect rest.json_at("next") == "null"
    expect ann.get("/stars").int_at("items.size") == 3
    expect ann.get("/stars/nothing").status() == 404
  })
}

test "a position is corrected by the star's keeper, or by a new one once they've left" {
  with_server(() => {
    (ann, bo, cy) = (sign_up("ann"), sign_up("bo"), sign_up("cy"))
    path = "/stars/{post_star(ann, "Vega").text_at("id")}"
    expect bo.put("{path}/position", `{"ra":1,"dec":1}`).status() == 403
    expect ann.put("{path}/position", `{"ra":2,"dec":2}`).status() == 200
    expect bo.get(path).json_at("position.ra") == "2.000000000"

    expect ann.delete("/me").status() == 204
    scenarios.wait(1m)
    expect bo.put("{path}/position", `{"ra":3,"dec":3}`).status() == 200
    expect cy.put("{path}/position", `{"ra":4,"dec":4}`).status() == 403
  })
}

test "a star is removed by its keeper alone, and is then unknown" {
  with_server(() => {
    (ann, bob) = (sign_up("ann"), sign_up("bob"))
    star = add_toi(ann, "TOI-207")
    path = "/stars/{star}"
    expect anonymous().delete(path).status() == 401
    expect bob.delete(path).status() == 403
    expect bob.get(path).status() == 200

    expect ann.delete(path).status() == 204
    for reply in [
      ann.get(path),
      ann.get("{path}/threads"),
      ann.get("{path}/no-dips"),
      post_report(ann, star, rhythm_of((10, 0.001), (0, 0.01))),
      ann.post("{path}/no-dips", `{"start":2460003,"end":2460004}`),
      ann.put("/follows/{star}", ""),
      ann.put("{path}/position", `{"ra":1,"dec":1}`),
      ann.delete(path),
    ] {
      expect reply.status() == 404
    }

    expect ann.get("/stars?name=TOI").int_at("items.size") == 0
  })
}

test "a star whose keeper has left is removed only by one who has corrected it" {
  with_server(() => {
    (ann, bob) = (sign_up("ann"), sign_up("bob"))
    path = "/stars/{add_toi(ann, "TOI-207")}"
    expect ann.delete("/me").status() == 204
    expect bob.delete(path).status() == 403
    expect bob.put("{path}/position", `{"ra":1,"dec":1}`).status() == 200
    expect bob.delete(path).status() == 204
  })
}

test "a star can be taken over as soon as its keeper has left, and stays with its new one" {
  with_server(() => {
    (ann, bob) = (sign_up("ann"), sign_up("bob"))
    path = "/stars/{add_toi(ann, "TOI-207")}"
    simulate(only: [], () => {
      expect ann.delete("/me").status() == 204
      expect bob.put("{path}/position", `{"ra":1,"dec":1}`).status() == 200
    })

    scenarios.wait(1m)
    expect bob.delete(path).status() == 204
  })
}

test "a star stays for as long as another member has a post on it" {
  with_server(() => {
    (ann, bob) = (sign_up("ann"), sign_up("bob"))
    star = add_toi(ann, "TOI-207")
    _ = add_report(ann, star, period: 10, day: 0)
    _ = bob.put("/follows/{star}", "")
    his = if each(true, false) {
      "/reports/{add_report(bob, star, period: 5, day: 0)}"
    } else {
      "/no-dips/{add_no_dip(bob, star, 9, 11)}"
    }

    feed = bob.get("/feed").body
    refused = ann.delete("/stars/{star}")
    expect refused.status() == 409 and refused.text_at("error") == "others_posted"
    expect bob.delete("/stars/{star}").status() == 403
    expect bob.get("/feed").body == feed

    expect bob.delete(if each(true, false) { his } else { "/me" }).status() == 204
    scenarios.wait(1m)  // The posts of a member who leaves are removed in the background.
    expect ann.delete("/stars/{star}").status() == 204
  })
}
