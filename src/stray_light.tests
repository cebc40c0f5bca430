import json
import server/scenarios { TestClient }
import ./samples { rhythm_of }
import ./sky { Degrees }
import ./scenes { add_report, add_reports, add_star, sign_up, with_server }

with scenarios

test "one rhythm on two nearby stars is flagged on both, in separate threads" {
  with_server(() => {
    ann = sign_up("ann")
    planet = add_report(ann, add_star(ann, "Faint"), period: 5, day: 0)
    binary = add_report(ann, add_star(ann, "Bright", dec: 20.01), period: 10, day: 25)

    thread = ann.get("/threads/{planet}")
    expect thread.int_at("reports.size") == 1 and thread.int_at("possible_stray_light.size") == 1
    expect thread.text_at("possible_stray_light.0.star.name") == "Bright"
    expect thread.json_at("possible_stray_light.0.arcseconds") == "36"
    expect thread.text_at("possible_stray_light.0.link.report") == binary
    expect thread.text_at("possible_stray_light.0.link.ratio") == "1:2"
    expect ann.get("/threads/{binary}").text_at("possible_stray_light.0.link.ratio") == "2:1"
  })
}

test "a far star isn't flagged, and nor is a near one whose timing differs" {
  with_server(() => {
    ann = sign_up("ann")
    planet = add_report(ann, add_star(ann, "Faint"), period: 5, day: 0)
    _ = add_report(ann, add_star(ann, "East", ra: 10.05), period: 5, day: 0)
    _ = add_report(ann, add_star(ann, "Near", dec: 20.01), period: 5, day: 1)
    expect ann.get("/threads/{planet}").int_at("possible_stray_light.size") == 0
  })
}

test "flags follow a corrected position, nearest first" {
  with_server(() => {
    ann = sign_up("ann")
    planet = add_report(ann, add_star(ann, "Faint"), period: 5, day: 0)
    _ = add_report(ann, add_star(ann, "South", dec: 19.9584), period: 5, day: 0)
    misplaced = add_star(ann, "Misplaced", dec: -20)
    _ = add_report(ann, misplaced, period: 5, day: 0)
    expect ann.get("/threads/{planet}").int_at("possible_stray_light.size") == 1

    expect ann.put("/stars/{misplaced}/position", `{"ra":10,"dec":20.001}`).status() == 200
    thread = ann.get("/threads/{planet}")
    expect thread.text_at("possible_stray_light.0.star.name") == "Misplaced"
    expect thread.text_at("possible_stray_light.1.star.name") == "South"
  })
}

test "a neighbor is flagged once, on each thread that any of its reports agrees with" {
  with_server(() => {
    ann = sign_up("ann")
    (faint, bright) = (add_star(ann, "Faint"), add_star(ann, "Bright", dec: 20.01))
    alone = add_report(ann, faint, period: 7, day: 0)
    first = add_report(ann, faint, period: 5, day: 0)
    second = add_report(ann, faint, period: 20, day: 0)
    _ = add_report(ann, bright, period: 11, day: 0)
    binary = add_report(ann, bright, period: 40, day: 0)
    _ = add_report(ann, bright, period: 60, day: 0)

    thread = ann.get("/threads/{first}")
    expect thread.int_at("reports.size") == 2 and thread.int_at("possible_stray_light.size") == 1
    expect thread.text_at("possible_stray_light.0.report") == second
    expect thread.text_at("possible_stray_light.0.link.report") == binary
    expect ann.get("/threads/{alone}").int_at("possible_stray_light.size") == 0
  })
}

// Returns the report that a thread's one flag names, and its link.
fn only_flag(client: TestClient, thread_id: Str) -> (Text, LinkView) {
  thread = client.get("/threads/{thread_id}")
  expect thread.int_at("possible_stray_light.size") == 1
  shown = json.decode<LinkView>(thread.json_at("possible_stray_light.0.link"))
  (thread.text_at("possible_stray_light.0.report"), shown)
}

test "a flag leads to the neighbor's strongest report: by its timing, then its ratio, then its age" {
  with_server(() => {
    ann = sign_up("ann")
    ours = add_report(ann, add_star(ann, "Faint"), period: 10, day: 0)
    theirs = add_reports(ann, add_star(ann, "Bright", dec: 20.01), [
      rhythm_of((30, 1), (0, 20)),
      rhythm_of((10, 0.001), (0, 20)),
      rhythm_of((20, 0.001), (0, 0.01)),
      rhythm_of((5, 0.001), (0, 0.01)),
      rhythm_of((10, 0.001), (0, 0.01)),
    ])

    for (at, ratio, is_timing_ambiguous) in [
      (4, "1:1", false),
      (2, "1:2", false),
      (3, "2:1", false),
      (1, "1:1", true),
      (0, "1:3", true),
    ] {
      expect only_flag(ann, ours)
        == (ours, LinkView { report: theirs[at], ratio, is_timing_ambiguous })
      expect ann.delete("/reports/{theirs[at]}").status() == 204
    }
  })
}

test "a flag names whichever of the thread's reports has the strongest link" {
  with_server(() => {
    ann = sign_up("ann")
    faint = add_star(ann, "Faint")
    double = add_report(ann, faint, period: 20, day: 0)
    ours = add_report(ann, faint, period: 10, day: 0)
    theirs = add_report(ann, add_star(ann, "Bright", dec: 20.01), period: 10, day: 0)
    exact = LinkView { report: theirs, ratio: "1:1", is_timing_ambiguous: false }
    expect only_flag(ann, double) == (ours, exact)
    expect only_flag(ann, theirs) == (theirs, LinkView { ..exact, report: ours })
  })
}

// Returns the stars that each batch of a thread's flags names.
fn flagged_batches(client: TestClient, thread_id: Str) -> List<List<Text>> {
  var batches = List<List<Text>>(), thread = client.get("/threads/{thread_id}")
  loop {
    count = thread.int_at("possible_stray_light.size")
    batches.push(List.filled_by(count, at => thread.text_at("possible_stray_light.{at}.star.id")))
    if not thread.contains("next_neighbor") { return batches }
    thread = client.get("/threads/{thread_id}?from_neighbor={thread.int_at("next_neighbor")}")
  }
}

test "a thread has the flags of 200 neighbors, and leads to the rest" {
  set_time_limit(120s)
  with_server(() => {
    ann = sign_up("ann")
    star = add_star(ann, "Faint")
    planet = add_report(ann, star, period: 5, day: 0)
    _ = add_star(ann, "Unreported")
    crowd = List.filled_by(201, at => add_star(ann, "{at}", dec: Degrees(0.0001) * at + 20))
    for neighbor in crowd[1..] { _ = add_report(ann, neighbor, period: 5, day: 0) }
    expect flagged_batches(ann, planet) == [crowd[1..]]

    _ = add_report(ann, crowd[0], period: 5, day: 0)
    expect flagged_batches(ann, planet) == [crowd[..200], crowd[200..]]
    expect ann.get("/stars/{star}/threads").int_at("items.0.next_neighbor") == 200

    past_the_end = ann.get("/threads/{planet}?from_neighbor=1000")
    expect past_the_end.int_at("possible_stray_light.size") == 0
    expect not past_the_end.contains("next_neighbor")
    expect ann.get("/threads/{planet}?from_neighbor=-1").status() == 400
  })
}
