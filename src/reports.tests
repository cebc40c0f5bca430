import server/scenarios
import ./samples { rhythm_of }
import ./scenes { add_report, add_star, post_report, sign_up, with_server }

with scenarios

test "a report at half the period is linked, and each side sees its own ratio" {
  with_server(() => {
    (ann, bo) = (sign_up("ann"), sign_up("bo"))
    star = add_star(ann, "Vega")
    whole = add_report(ann, star, period: 10, day: 0)
    _ = add_report(ann, star, period: 10, day: 3)
    _ = add_report(ann, add_star(ann, "Deneb"), period: 10, day: 0)

    half = post_report(bo, star, rhythm_of((5, 0.001), (15, 0.01)))
    expect half.status() == 201 and half.text_at("author") == "bo"
    expect half.int_at("links.size") == 1
    expect half.text_at("links.0.report") == whole and half.text_at("links.0.ratio") == "1:2"
    expect half.json_at("links.0.is_timing_ambiguous") == "false"
    expect bo.get("/reports/{whole}").text_at("links.0.ratio") == "2:1"
  })
}

test "only its author withdraws a report, and its links go with it" {
  with_server(() => {
    (ann, bo) = (sign_up("ann"), sign_up("bo"))
    star = add_star(ann, "Vega")
    hers = add_report(ann, star, period: 10, day: 0)
    his = add_report(bo, star, period: 10, day: 10)

    expect bo.delete("/reports/{hers}").status() == 403
    expect ann.delete("/reports/{hers}").status() == 204
    expect ann.get("/reports/{hers}").status() == 404
    expect bo.get("/reports/{his}").int_at("links.size") == 0
  })
}

test "a report with an impossible number, or an unknown star, is refused" {
  with_server(() => {
    ann = sign_up("ann")
    path = "/stars/{add_star(ann, "Vega")}/reports"
    good = `{"period":3.5,"period_uncertainty":1e-4,"dip_time":2460000,"dip_time_uncertainty":0.25}`
    expect ann.post(path, good).status() == 201
    expect ann.post("/stars/nothing/reports", good).status() == 404

    mistakes = [
      ("3.5", "0"),
      ("3.5", "100001"),
      ("3.5", "3.0000000001"),
      ("1e-4", "3.5"),
      ("2460000", "3000"),
      ("0.25", "-0.25"),
      (`,"dip_time_uncertainty":0.25`, ""),
    ]
    for (right, wrong) in mistakes {
      expect ann.post(path, good.replace(right, wrong)).status() == 400
    }
  })
}

test "a duration is above 0 and at most half the period, and is shown only if it's given" {
  with_server(() => {
    ann = sign_up("ann")
    path = "/stars/{add_star(ann, "Vega")}/reports"
    plain = `{"period":5,"period_uncertainty":0,"dip_time":2460000,"dip_time_uncertainty":0}`
    for wrong in ["0", "-1", "2.500000001", "0.0000000001"] {
      expect ann.post(path, plain.replace("}", ",\"duration\":{wrong}}")).status() == 400
    }

    longest = ann.post(path, plain.replace("}", `,"duration":2.5}`))
    expect longest.status() == 201 and longest.json_at("rhythm.duration") == "2.500000000"
    expect not ann.post(path, plain).json_at("rhythm").contains("duration")
  })
}
