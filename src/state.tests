// These tests break each rule in `State.rules` on purpose. The routes never do, so nothing else
// would notice if a rule were weakened or removed.

import server/members
import ./posts { Post }
import ./rows { no_dip, put_star, report }

// Returns whether the rules let `user_id` make this edit to `sample_state()`.
fn is_allowed(user_id: Str, make_edit: fn(edit State)) -> Bool {
  broken_rule(sample_state(), user_id, make_edit) is none
}

fn broken_rule(before: State, user_id: Str, make_edit: fn(edit State)) -> Text? {
  var after = copy before, tx = saved_state.fake_tx(user_id, Moment.epoch())
  make_edit(edit after)
  saved_state.run_rules(before, after, edit tx)
  (tx.broken_rule?.text()).map(line => copy Str(line))
}

fn sample_state() -> State {
  var state = State {}
  put_star(edit state, "vega", "ann")
  state.reports.put("hers", report("ann", "vega"))
  state.no_dips.put("hers", no_dip("ann", "vega"))
  state.follows.put(("ann", "vega"), ())
  state
}

test "a new star's name isn't another's" {
  expect is_allowed("bo", state => put_star(edit state, "vega 2", "bo"))
  expect not is_allowed("bo", state => put_star(edit state, "VE\u{a0}GA", "bo"))
  expect not is_allowed(
    "bo",
    state => for name in ["a 1", "a\u{2009}1"] { put_star(edit state, name, "bo") },
  )
}

test "a new star's name is safe to show, and a star that was saved with another can be corrected" {
  expect broken_rule(sample_state(), "bo", state => put_star(edit state, "c\nd", "bo"))
    == "a new star's name is safe to show"

  var before = sample_state()
  put_star(edit before, "c\nd", "bo")
  expect broken_rule(before, "bo", state => {
    _ = state.stars.update("c\nd", it => { it.position.ra = 1 })
  }) is none
}

test "stars that were saved under one name, or an invisible one, are kept and can be corrected" {
  var before = sample_state()
  for name in ["ve\u{a0}ga", "\u{200b}"] { put_star(edit before, name, "bo") }
  twin = before.star("ve\u{a0}ga")
  expect not before.stars.has_conflict("ve\u{a0}ga", twin)

  var after = copy before, tx = saved_state.fake_tx("bo", Moment.epoch())
  after.stars.put("ve\u{a0}ga", Star { ..twin, position: Position { ra: 1, dec: 1 } })
  saved_state.run_rules(before, after, edit tx)
  expect tx.broken_rule is none
}

test "a star is never renamed" {
  expect not is_allowed("ann", state => {
    _ = state.stars.update("vega", it => { it.name = "x" })
  })
}

test "only its keeper can change a star that has one" {
  expect is_allowed("ann", state => put_star(edit state, "vega", "bo"))

  var before = State {}, tx = saved_state.fake_tx("bo", Moment.epoch())
  ann = members.add_account(edit tx, "ann", members.no_password(), database).to_member().id
  has_left = each(false, true)
  if has_left {
    members.remove_account(edit tx, ann, members.allowed_by_app(), database)
  }

  put_star(edit before, "vega", ann)
  var after = copy before
  put_star(edit after, "vega", "bo")
  saved_state.run_rules(before, after, edit tx)
  expect (tx.broken_rule is none) == has_left
}

test "only its keeper can remove a star, so nobody can if it has none" {
  var before = sample_state()
  put_star(edit before, "deneb", "ann")
  expect broken_rule(before, "ann", state => state.remove_star("deneb")) is none
  expect broken_rule(before, "bo", state => state.remove_star("deneb")) is not none

  _ = before.stars.update("deneb", it => { it.keeper = none })
  expect broken_rule(before, each("ann", "bo", ""), state => state.remove_star("deneb"))
    == "only its keeper can remove a star"
}

test "a removed star leaves no post or follow" {
  expect is_allowed("ann", state => state.remove_star("vega"))

  left = each("report", "no-dip", "follow")
  expect not is_allowed("ann", state => {
    state.stars.remove("vega")
    if left != "report" { state.reports.remove("hers") }
    if left != "no-dip" { state.no_dips.remove("hers") }
    if left != "follow" { state.follows.remove(("ann", "vega")) }
  })
}

test "a star's removal can't take another member's post with it" {
  var reported = sample_state(), watched = sample_state()
  reported.reports.put("his", report("bo", "vega"))
  watched.no_dips.put("his", no_dip("bo", "vega"))
  for before in [reported, watched] {
    expect broken_rule(before, "ann", state => state.remove_star("vega"))
      == "only its author can make or withdraw a post"
  }
}

test "another member's follow goes with its own star, and not with another" {
  var before = sample_state()
  put_star(edit before, "deneb", "ann")
  for star in ["vega", "deneb"] { before.follows.put(("bo", star), ()) }
  expect broken_rule(before, "ann", state => state.remove_star("vega")) is none
  expect broken_rule(before, "ann", state => {
    state.remove_star("vega")
    state.follows.remove(("bo", "deneb"))
  }) == "another's follow goes only with its star"
}

test "a follow is of a star on the board" {
  expect not is_allowed("bo", state => state.follows.put(("bo", "nothing"), ()))
}

test "a member keeps at most 2,000 stars" {
  expect is_allowed("bo", state => for i in 0..2_000 { put_star(edit state, "{i}", "bo") })
  expect not is_allowed("bo", state => for i in 0..2_001 { put_star(edit state, "{i}", "bo") })
}

test "only its author can make or withdraw a post" {
  expect is_allowed("ann", state => state.reports.remove("hers"))
  expect not is_allowed("bo", state => state.reports.remove("hers"))
  expect not is_allowed("bo", state => state.no_dips.remove("hers"))
  expect is_allowed("bo", state => state.reports.put("new", report("bo", "vega")))
  expect not is_allowed("bo", state => state.reports.put("new", report("ann", "vega")))
  expect is_allowed("bo", state => state.no_dips.put("new", no_dip("bo", "vega")))
  expect not is_allowed("bo", state => state.no_dips.put("new", no_dip("ann", "vega")))
}

test "a post can't have another member's name, or their account under one's own name" {
  for (author, author_name) in [("bo", "ann"), ("ann", "bo")] {
    forged_report = Post { ..report("bo", "vega"), author, author_name }
    forged_no_dip = Post { ..no_dip("bo", "vega"), author, author_name }
    expect not is_allowed("bo", state => state.reports.put("new", forged_report))
    expect not is_allowed("bo", state => state.no_dips.put("new", forged_no_dip))
  }
}

test "a post is never edited" {
  edited = report("ann", "vega", period: 5)
  expect not is_allowed("ann", state => state.reports.put("hers", edited))

  longer = Post { ..no_dip("ann", "vega"), content: Watch { start: 2_460_000, end: 2_460_002 } }
  expect not is_allowed("ann", state => state.no_dips.put("hers", longer))
}

test "a post is about a star on the board" {
  expect not is_allowed("ann", state => state.reports.put("new", report("ann", "nothing")))
  expect not is_allowed("ann", state => state.no_dips.put("new", no_dip("ann", "nothing")))
}

test "a new watch is at most 200 days long" {
  longest = Post { ..no_dip("bo", "vega"), content: Watch { start: 2_460_000, end: 2_460_200 } }
  too_long = Post { ..longest, content: Watch { start: 2_460_000, end: 2_460_200.000000001 } }
  expect is_allowed("bo", state => state.no_dips.put("new", longest))
  expect not is_allowed("bo", state => state.no_dips.put("new", too_long))
}

test "a star has at most 500 posts, and a member 50 on one star and 2,000 in all" {
  var by_many = State {}, by_one = State {}, spread = State {}
  for count in 1..=2_001 {
    by_many.reports.put("{count}", report("{count}", "vega"))
    by_one.reports.put("{count}", report("bo", "vega"))
    spread.reports.put("{count}", report("bo", "{count}"))
    expect posts.is_within_limits(by_many.reports, "bo", "vega") == (count <= 500)
    expect posts.is_within_limits(by_one.reports, "bo", "vega") == (count <= 50)
    expect posts.is_within_limits(spread.reports, "bo", "vega") == (count <= 2_000)
  }

  expect not is_allowed(
    "bo",
    state => for i in 0..51 { state.reports.put("{i}", report("bo", "vega")) },
  )
  expect is_allowed(
    "bo",
    state => for i in 0..50 { state.no_dips.put("{i}", no_dip("bo", "vega")) },
  )
  expect not is_allowed(
    "bo",
    state => for i in 0..51 { state.no_dips.put("{i}", no_dip("bo", "vega")) },
  )
}

test "a member changes only their own follows, and has at most 2,000" {
  expect not is_allowed("bo", state => state.follows.remove(("ann", "vega")))
  expect not is_allowed("ann", state => state.follows.put(("bo", "vega"), ()))

  var before = State {}
  for i in 0..2_001 { put_star(edit before, "{i}", "ann") }
  count = each(2_000, 2_001)
  broken =
    broken_rule(before, "bo", state => for i in 0..count { state.follows.put(("bo", "{i}"), ()) })
  expect (broken is none) == (count == 2_000)
}

test "a member who leaves takes their posts and follows, and their stars stay" {
  var state = sample_state(), tx = saved_state.fake_tx("ann", Moment.epoch())
  put_star(edit state, "deneb", "bo")
  state.reports.put("his", report("bo", "vega"))
  state.remove_member(edit tx, "ann")
  expect state.reports.all().keys() == ["his"]
  expect state.no_dips.size() == 0 and state.follows.size() == 0
  expect state.stars.get("vega") is some(star) and star.keeper is none
  expect state.stars.get("deneb")?.keeper == "bo"
}
