import tasks
import server/scenarios
import ./scenes { add_report, add_star, sign_up, with_server }

with scenarios

test "a star has one thread for each signal, a page at a time" {
  with_server(() => {
    (ann, bo) = (sign_up("ann"), sign_up("bo"))
    star = add_star(ann, "Vega")
    inner = add_report(ann, star, period: 10, day: 0)
    outer = add_report(ann, star, period: 37, day: 0)
    double = add_report(bo, star, period: 20, day: 30)

    first = bo.get("/stars/{star}/threads?limit=1")
    expect first.int_at("items.size") == 1 and first.text_at("items.0.id") == inner
    expect first.int_at("items.0.reports.size") == 2
    expect first.text_at("items.0.reports.1.id") == double
    expect first.text_at("items.0.reports.1.link.report") == inner
    expect first.text_at("items.0.reports.1.link.ratio") == "2:1"

    rest = bo.get("/stars/{star}/threads?limit=1&from={first.text_at("next")}")
    expect rest.text_at("items.0.id") == outer and rest.json_at("next") == "null"
    expect bo.get("/stars/nothing/threads").status() == 404
  })
}

test "threads merge when a report links them, and part when it's withdrawn" {
  with_server(() => {
    ann = sign_up("ann")
    star = add_star(ann, "Vega")
    even = add_report(ann, star, period: 20, day: 0)
    odd = add_report(ann, star, period: 20, day: 10)
    expect ann.get("/threads/{odd}").text_at("id") == odd

    both = add_report(ann, star, period: 10, day: 40)
    merged = ann.get("/threads/{odd}")
    expect merged.text_at("id") == even and merged.int_at("reports.size") == 3
    expect merged.text_at("reports.2.link.report") == both

    expect ann.delete("/reports/{both}").status() == 204
    expect ann.get("/stars/{star}/threads").int_at("items.size") == 2
    expect ann.get("/threads/{both}").status() == 404
  })
}

test "members who report one signal at the same time share one thread" {
  with_server(() => {
    members = [sign_up("ann"), sign_up("bo"), sign_up("cy")]
    star = add_star(members[0], "Vega")
    _ = simulate(
      only: [],
      () => tasks.map(members, member => add_report(member, star, period: 10, day: 0)),
    )

    found = members[0].get("/stars/{star}/threads")
    expect found.int_at("items.size") == 1 and found.int_at("items.0.reports.size") == 3
  })
}
