import server/scenarios
import ./scenes { add_report, add_star, sign_up, with_server }

with scenarios

test "one rhythm on two nearby stars is flagged on both, in separate threads" {
  with_server(() => {
    ann = sign_up("ann")
    planet = add_report(ann, add_star(ann, "Faint"), period: 5, day: 0)
    binary = add_report(ann, add_star(ann, "Bright", dec: 20.01), period: 10, day: 25)

    thread = ann.get("/threads/{planet}")
    expect thread.int_at("reports.size") == 1 and thread.int_at("possible_stray_light.size") == 1
    expect thread.text_at("possible_stray_light.0.star.name") == "Bright"
    expect thread.json_at("possible_stray_light.0.arcseconds") == "36"
    expect thread.text_at("possible_stray_light.0.link.report") == binary
    expect thread.text_at("possible_stray_light.0.link.ratio") == "1:2"
    expect ann.get("/threads/{binary}").text_at("possible_stray_light.0.link.ratio") == "2:1"
  })
}

test "a far star isn't flagged, and nor is a near one whose timing differs" {
  with_server(() => {
    ann = sign_up("ann")
    planet = add_report(ann, add_star(ann, "Faint"), period: 5, day: 0)
    _ = add_report(ann, add_star(ann, "East", ra: 10.05), period: 5, day: 0)
    _ = add_report(ann, add_star(ann, "Near", dec: 20.01), period: 5, day: 1)
    expect ann.get("/threads/{planet}").int_at("possible_stray_light.size") == 0
  })
}

test "flags follow a corrected position, nearest first" {
  with_server(() => {
    ann = sign_up("ann")
    planet = add_report(ann, add_star(ann, "Faint"), period: 5, day: 0)
    _ = add_report(ann, add_star(ann, "South", dec: 19.9584), period: 5, day: 0)
    misplaced = add_star(ann, "Misplaced", dec: -20)
    _ = add_report(ann, misplaced, period: 5, day: 0)
    expect ann.get("/threads/{planet}").int_at("possible_stray_light.size") == 1

    expect ann.put("/stars/{misplaced}/position", `{"ra":10,"dec":20.001}`).status() == 200
    thread = ann.get("/threads/{planet}")
    expect thread.text_at("possible_stray_light.0.star.name") == "Misplaced"
    expect thread.text_at("possible_stray_light.1.star.name") == "South"
  })
}

test "a neighbor is flagged once, on each thread that any of its reports agrees with" {
  with_server(() => {
    ann = sign_up("ann")
    (faint, bright) = (add_star(ann, "Faint"), add_star(ann, "Bright", dec: 20.01))
    alone = add_report(ann, faint, period: 7, day: 0)
    first = add_report(ann, faint, period: 5, day: 0)
    second = add_report(ann, faint, period: 20, day: 0)
    _ = add_report(ann, bright, period: 11, day: 0)
    binary = add_report(ann, bright, period: 40, day: 0)
    _ = add_report(ann, bright, period: 60, day: 0)

    thread = ann.get("/threads/{first}")
    expect thread.int_at("reports.size") == 2 and thread.int_at("possible_stray_light.size") == 1
    expect thread.text_at("possible_stray_light.0.report") == second
    expect thread.text_at("possible_stray_light.0.link.report") == binary
    expect ann.get("/threads/{alone}").int_at("possible_stray_light.size") == 0
  })
}
