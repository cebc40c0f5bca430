import server/scenarios
import ./model { Star }
import ./scenes { add_report, add_star, dates, read_page, sign_up, with_server }

with scenarios

test "every list takes a limit from 1 to 50" {
  with_server(() => {
    ann = sign_up("ann")
    star = add_star(ann, "Vega")
    thread = add_report(ann, star, period: 10, day: 0)
    for list in [
      "/stars?",
      "/follows?",
      "/feed?",
      "/forecast?{dates(0, 1)}&",
      "/stars/{star}/threads?",
      "/stars/{star}/no-dips?",
      "/threads/{thread}/ephemerides?",
    ] {
      expect [0, 1, 50, 51].map(limit => ann.get("{list}limit={limit}").status())
        == [400, 200, 200, 400]
    }
  })
}

test "a page has 20 items if no limit is given" {
  with_server(() => {
    ann = sign_up("ann")
    stars = List.filled_by(21, at => add_star(ann, "Star {at.zero_pad(2)}"))
    expect read_page<Star>(ann, "/stars").map(star => star.id) == stars[..20]

    rest = "/stars?from={ann.get("/stars").text_at("next")}"
    expect read_page<Star>(ann, rest).map(star => star.id) == stars[20..]
  })
}
