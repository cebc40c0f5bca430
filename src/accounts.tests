import json
import server/scenarios { Reply, anonymous }
import ./scenes { with_server }

with scenarios

fn join_as(name: Str) -> Reply {
  body = json.object().put("name", name).put("password", "a long password").finish()
  anonymous().post("/join", body)
}

fn is_refused(name: Str) -> Bool {
  reply = join_as(name)
  reply.status() == 400 and reply.text_at("error") == "bad_name"
}

test "nobody joins under a look-alike of a member's name" {
  with_server(() => {
    expect join_as("ann").status() == 200
    for name in ["\u{430}nn", "\u{ff41}nn", "a nn"] { expect is_refused(name) }
    expect join_as("ANN").status() == 409
    expect join_as("Ann_Lee-2.b").text_at("name") == "Ann_Lee-2.b"
  })
}

const allowed = "abcdefghijklmnopqrstuvwxyzABCDEFGHIJKLMNOPQRSTUVWXYZ0123456789._-"

// Each name has its own number, so that none is taken.
fn try_in_names(chars: [Char]) {
  for number, char in chars {
    for name in ["{char}x{number}x", "y{char}y{number}y", "zz{number}z{char}"] {
      if allowed.chars.any(each => each == char) {
        expect join_as(name).status() == 200
      } else {
        expect is_refused(name)
      }
    }
  }
}

test "of ASCII, a new name may have just the letters, digits, dot, underscore and hyphen" {
  set_time_limit(120s)
  with_server(() => try_in_names(List.filled_by(128, code => Char(u8(code)))))
}

test "a new name can't have the Kelvin sign, though its lower case is ASCII" {
  with_server(() => try_in_names(['\u{212a}']))
}

test "a new name has no other character, wherever it stands" (chars: [Char; 20]) {
  set_time_limit(120s)
  with_server(() => try_in_names(chars))
}
