// Tests of the server as a whole. Each feature's own scenes are beside its routes.
import tasks
import server/access_test { Customer }
import server/request_search
import server/scenarios { Reply, TestClient, anonymous, as_user, day, wait }
import ./samples { rhythm_of }
import ./scenes { add_no_dip, add_report, add_star, dates, post_report, sign_up, with_server }

fn log_in(name: Str) -> TestClient {
  as_user(name)
    .with_login(anonymous().post("/login", "name={name}&password={name}+password", :form))
}

// The next two tests find each route by themselves, and copy the requests that are sent here.
fn set_up_member(name: Str) -> Customer {
  (member, spare) = (sign_up(name), log_in(name))
  star = add_star(member, "Star of {name}")
  report = add_report(member, star, period: 10, day: 0)
  _ = add_no_dip(member, star, 9, 11)
  _ = add_report(member, star, period: 20, day: 0)  // The no-dip leaves this one standing.
  _ = member.put("/follows/{star}", "")
  _ = member.get("/threads/{report}/ephemerides?{dates(0, 100)}")
  _ = member.get("/forecast?{dates(0, 100)}")
  Customer { people: [member], leavers: [(spare, spare.new_request("POST", "/logout", ""))] }
}

test "each route keeps members apart, except for what the board shares" with scenarios {
  set_time_limit(5m)
  access_test.run(with_server, set_up_member, [
    :shared_reply("GET /stars"),
    :shared_input("GET /stars/:id", "id"),
    :shared_input("POST /stars/:id/reports", "id"),
    :shared_input("GET /reports/:id", "id"),
    :shared_input("POST /stars/:id/no-dips", "id"),
    :shared_input("GET /stars/:id/no-dips", "id"),
    :shared_input("GET /stars/:id/threads", "id"),
    :shared_reply("GET /stars/:id/threads"),
    :shared_input("GET /threads/:id", "id"),
    :shared_reply("GET /threads/:id"),
    :shared_input("GET /threads/:id/ephemerides", "id"),
    :shared_reply("GET /threads/:id/ephemerides"),
    :shared_input("PUT /follows/:id", "id"),
    :shared_reply("GET /feed"),
    :shared_reply("GET /forecast"),
  ])
}

test "no sequence of requests breaks a rule" (seed: request_search.Seed) with scenarios {
  request_search.run(with_server, seed, set_up_member)
}

fn report_once(client: TestClient, star: Str, key: Int) -> Reply {
  post_report(client.with_header("idempotency-key", "key-{key}"), star, rhythm_of((10, 0), (0, 0)))
}

test "whatever fails, an accepted report is kept and a retry doesn't save it twice" with scenarios {
  with_server(() => {
    ann = sign_up("ann")
    star = add_star(ann, "Vega")
    replies = simulate(() => tasks.map_index(3, key => report_once(ann, star, key)))

    // A call that was cut off has no status.
    for reply in replies {
      if reply.end is :status(201) {
        expect ann.get("/reports/{reply.text_at("id")}").status() == 200
      }
    }

    retries = tasks.map_index(3, key => report_once(ann, star, key))
    for reply in retries {
      expect ann.get("/reports/{reply.text_at("id")}").int_at("links.size") == 2
    }
  })
}

// No quota counts the replies that are kept for retries, and they outlast a withdrawal by a day.
test "a long reply isn't kept for a retry, which still saves nothing" with scenarios {
  with_server(() => {
    ann = sign_up("ann")
    star = add_star(ann, "Vega")
    for key in 0..40 {
      (first, retry) = (report_once(ann, star, key), report_once(ann, star, key))
      expect first.status() == 201 and first.int_at("links.size") == key
      if first.body.size <= 2_000 {
        expect retry.status() == 201 and retry.body == first.body
      } else {
        expect retry.status() == 409 and retry.text_at("error") == "already_done"
      }
    }

    expect ann.get("/stars/{star}/threads").int_at("items.0.reports.size") == 40
  })
}

// The access test says that it can't try this with a member's ids.
test "a session that has logged out can't post or withdraw in its member's name" with scenarios {
  with_server(() => {
    (ann, spare) = (sign_up("ann"), log_in("ann"))
    star = add_star(ann, "Vega")
    (report, no_dip) = (add_report(spare, star, period: 10, day: 0), add_no_dip(spare, star, 9, 11))
    _ = spare.post("/logout", "")

    expect post_report(spare, star, rhythm_of((5, 0), (0, 0))).status() == 401
    for path in ["/reports/{report}", "/no-dips/{no_dip}"] {
      expect spare.delete(path).status() == 401
      expect ann.delete(path).status() == 204
    }
  })
}

test "an old session needs the password to delete the account" with scenarios {
  with_server(() => {
    ann = sign_up("ann")
    wait(day)
    expect ann.delete("/me").status() == 403
    expect ann.call("DELETE", "/me", `{"password":"ann password"}`).status() == 204
  })
}
