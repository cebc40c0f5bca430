import server/scenarios { anonymous }
import ./scenes { post_star, sign_up, with_server }

with scenarios

test "a star is added once, however its name is spelled" {
  with_server(() => {
    added = post_star(sign_up("ann"), "TIC 123")
    expect added.status() == 201 and added.text_at("name") == "TIC 123"
    expect post_star(sign_up("bo"), "tic123").status() == 409
  })
}

test "a star needs a member, a name and a place on the sky" {
  with_server(() => {
    ann = sign_up("ann")
    expect post_star(anonymous(), "Vega").status() == 401
    expect post_star(ann, " ").status() == 400
    expect ann.post("/stars", `{"name":"Vega","position":{"ra":360,"dec":0}}`).status() == 400
    expect ann.post("/stars", `{"name":"Vega","position":{"ra":0,"dec":-90.1}}`).status() == 400
  })
}
