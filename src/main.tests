// Tests of the server as a whole. Each feature's own scenes are beside its routes.
import server/access_test { Customer }
import server/request_search
import server/scenarios { TestClient, anonymous, as_user, day, wait }
import ./scenes { post_star, sign_up, with_server }

fn log_in(name: Str) -> TestClient {
  as_user(name)
    .with_login(anonymous().post("/login", "name={name}&password={name}+password", :form))
}

// The next two tests find each route by themselves, and copy the requests that are sent here.
fn set_up_member(name: Str) -> Customer {
  (member, spare) = (sign_up(name), log_in(name))
  _ = post_star(member, "Star of {name}")
  Customer { people: [member], leavers: [(spare, spare.new_request("POST", "/logout", ""))] }
}

test "each route keeps members apart, except for what the board shares" with scenarios {
  set_time_limit(5m)
  access_test.run(with_server, set_up_member, [
    :shared_reply("GET /stars"),
    :shared_input("GET /stars/:id", "id"),
  ])
}

test "no sequence of requests breaks a rule" (seed: request_search.Seed) with scenarios {
  request_search.run(with_server, seed, set_up_member)
}

test "an old session needs the password to delete the account" with scenarios {
  with_server(() => {
    ann = sign_up("ann")
    wait(day)
    expect ann.delete("/me").status() == 403
    expect ann.call("DELETE", "/me", `{"password":"ann password"}`).status() == 204
  })
}
