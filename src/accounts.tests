import json
import server/scenarios { Reply, anonymous }
import ./scenes { with_server }

with scenarios

fn join_as(name: Str) -> Reply {
  body = json.object().put("name", name).put("password", "a long password").finish()
  anonymous().post("/join", body)
}

fn is_refused(name: Str) -> Bool {
  reply = join_as(name)
  reply.status() == 400 and reply.text_at("error") == "bad_name"
}

test "nobody joins under a look-alike of a member's name" {
  with_server(() => {
    expect join_as("ann").status() == 200
    for name in ["\u{430}nn", "\u{ff41}nn", "a nn"] { expect is_refused(name) }
    expect join_as("ANN").status() == 409
    expect join_as("Ann_Lee-2.b").text_at("name") == "Ann_Lee-2.b"
  })
}
