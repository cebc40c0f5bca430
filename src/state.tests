// These tests break each rule in `State.rules` on purpose. The routes never do, so nothing else
// would notice if a rule were weakened or removed.

// Returns whether the rules let `user_id` make this edit to `sample_state()`.
fn is_allowed(user_id: Str, make_edit: fn(edit State)) -> Bool {
  before = sample_state()
  var after = copy before, tx = saved_state.fake_tx(user_id, Moment.epoch())
  make_edit(edit after)
  saved_state.run_rules(before, after, edit tx)
  tx.broken_rule is none
}

fn sample_state() -> State {
  var state = State {}
  add_star(edit state, "vega", "ann")
  state
}

fn add_star(edit state: State, name: Str, keeper: Str) {
  state.stars.put(name, Star { name, position: Position { ra: 0, dec: 0 }, keeper })
}

expect name_key(" TIC  123") == name_key("tic123")
expect name_key("BD+20 307") != name_key("BD-20 307")

test "a star is never removed or renamed" {
  expect not is_allowed("ann", state => state.stars.remove("vega"))
  expect not is_allowed("ann", state => {
    _ = state.stars.update("vega", it => { it.name = "x" })
  })
}

test "only its keeper can change a star that has one" {
  expect is_allowed("ann", state => add_star(edit state, "vega", "bo"))
  expect not is_allowed("bo", state => add_star(edit state, "vega", "bo"))
}

test "a member keeps at most 2,000 stars" {
  expect is_allowed("bo", state => for i in 0..2_000 { add_star(edit state, "{i}", "bo") })
  expect not is_allowed("bo", state => for i in 0..2_001 { add_star(edit state, "{i}", "bo") })
}

test "a star stays when its keeper leaves" {
  var state = sample_state(), tx = saved_state.fake_tx("ann", Moment.epoch())
  add_star(edit state, "deneb", "bo")
  state.remove_member(edit tx, "ann")
  expect state.stars.get("vega") is some(star) and star.keeper is none
  expect state.stars.get("deneb")?.keeper == "bo"
}
