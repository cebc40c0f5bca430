import server/scenarios { TestClient, anonymous }
import server/two_worlds
import ./model
import ./scenes { add_no_dip, add_report, add_star, dates, read_all, sign_up, with_server }

with scenarios

fn feed_ids(client: TestClient, limit: Int = 20) -> List<Text> {
  read_all<model.Thread>(client, "/feed", limit).map(thread => thread.id)
}

test "a follower gets one thread for a signal, with its no-dips, until they unfollow" {
  with_server(() => {
    (ann, bo) = (sign_up("ann"), sign_up("bo"))
    star = add_star(ann, "Vega")
    for _ in 0..2 { expect bo.put("/follows/{star}", "").status() == 204 }
    expect bo.get("/follows").text_at("items.0.name") == "Vega"
    expect feed_ids(bo).is_empty()

    whole = add_report(ann, star, period: 10, day: 0)
    _ = add_report(ann, star, period: 5, day: 0)
    _ = add_report(ann, add_star(ann, "Deneb"), period: 7, day: 0)
    night = add_no_dip(ann, star, 14.9, 15.1)
    expect feed_ids(bo) == [whole] and feed_ids(ann).is_empty()
    expect bo.get("/feed").text_at("items.0.no_dips.0.id") == night

    expect bo.delete("/follows/{star}").status() == 204
    expect feed_ids(bo).is_empty()
    expect bo.put("/follows/nothing", "").status() == 404
    expect bo.delete("/follows/nothing").status() == 204
  })
}

test "the star with the latest post comes first, whatever the size of a page" {
  with_server(() => {
    ann = sign_up("ann")
    (vega, deneb) = (add_star(ann, "Vega"), add_star(ann, "Deneb"))
    for star in [vega, deneb] { expect ann.put("/follows/{star}", "").status() == 204 }
    a = add_report(ann, vega, period: 10, day: 0)
    b = add_report(ann, deneb, period: 10, day: 0)
    c = add_report(ann, vega, period: 7, day: 0)
    d = add_report(ann, deneb, period: 7, day: 0)
    for limit in 1..=5 { expect feed_ids(ann, limit) == [b, d, a, c] }

    _ = add_no_dip(ann, vega, 9, 11)
    expect feed_ids(ann) == [a, c, b, d]
  })
}

test "nobody else can tell what a member follows" {
  two_worlds.run(with_server, worlds => {
    (ann, bo) = (sign_up("ann"), sign_up("bo"))
    star = add_star(bo, "Vega")
    _ = add_report(bo, star, period: 10, day: 0)
    _ = add_report(bo, star, period: 20, day: 0)
    _ = add_no_dip(bo, star, 9, 11)
    _ = worlds.secretly(
      owner: ann,
      outsiders: [bo, anonymous()],
      () => ann.put("/follows/{star}", ""),
    )
    worlds.also_get(["/forecast?{dates(0, 100)}"])
  })
}
