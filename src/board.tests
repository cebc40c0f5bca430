// Draws a board, and compares the server's replies about it with those of model.tests.
import json { Json }
import random { Rng }
import server/scenarios { Reply, TestClient, power_loss, start, wait }
import ./model { Board, Content, Ephemeris, Follow, NoDip, Post, Report, Star, Thread }
import ./planning { Dates }
import ./rhythm { Days, Period, Rhythm, Uncertainty }
import ./samples { on_day, rhythm_of }
import ./scenes { add_star, post_report, read, read_all, sign_up, with_server }
import ./sky { Position }
import ./watch { Watch }

with scenarios

// There are few of each value, so that reports often agree, and often only just.
const periods: [Int] = [2, 3, 4, 5, 6, 7, 8, 9, 12, 16, 24]
const uncertainties: [Days] = [0, 0, 0, 0, 0.004, 0.004, 0.25, 0.25, 0.25, 1]
const durations: [Period?] = [none, none, none, 0.000_000_001, 0.25, 1]
const watch_lengths: [Days] = [0.25, 0.5, 1, 2, 6]

// From the first, the others are across the zero of right ascension, just near enough, just too
// far, near only because the meridians narrow, and at the same declination but far away.
const places: [Position] = [
  Position { ra: 0.01, dec: 60 },
  Position { ra: 359.97, dec: 60.01 },
  Position { ra: 0.01, dec: 60.0416 },
  Position { ra: 0.01, dec: 59.9583 },
  Position { ra: 0.08, dec: 59.99 },
  Position { ra: 10, dec: 60 },
]

fn pick<T: Copy + Owned>(edit rng: Rng, choices: [T]) -> T { choices[rng.below(choices.size)] }

// The first member keeps all the stars.
data Scene { members: List<TestClient>, board: Board, rng: Rng }

fn Scene.new(seed: Int) -> Scene {
  var scene = Scene {
    members: [sign_up("ann"), sign_up("bo")],
    board: Board {},
    rng: random.new(seed),
  }

  for name in ["Vega", "Deneb", "Altair", "Mira"] { scene.add_star(name) }
  scene
}

fn Scene.add_star(edit self, name: Str) {
  position = pick(edit @rng, places)
  id = add_star(@members[0], name, position.ra, position.dec)
  @board.stars.push(Star { id, name, position })
}

fn Scene.take_step(edit self) {
  member = pick(edit @rng, @members)

  // The first star gets most of the posts, so that its threads are long.
  star = @board.stars[pick(edit @rng, [0, 0, 0, 1, 2, 3])].id
  match @rng.below(26) {
    0..=9 => @report(member, star)
    10..=12 => @report_no_dip(member, star)
    13..=14 => @withdraw(member)
    15 => @move_star()
    16..=20 => @follow(member, star)
    21 => @unfollow(member, star)
    22 => @leave_and_rejoin()
    23..=24 => @remove_star(member)
    else => {
      power_loss()
      start([])
    }
  }
}

fn Scene.report(edit self, member: TestClient, star: Str) {
  period = (Days(pick(edit @rng, periods)), Uncertainty(pick(edit @rng, uncertainties)))
  dip = (Days(@rng.below(13)), Uncertainty(pick(edit @rng, uncertainties)))
  rhythm = rhythm_of(period, dip, duration: pick(edit @rng, durations))
  @post_rhythm(member, star, rhythm)
}

fn Scene.post_rhythm(edit self, member: TestClient, star: Str, rhythm: Rhythm) {
  reply = post_report(member, star, rhythm)
  @record(member, star, :report(rhythm), reply)

  on_star = @board.stars.first_where(each => each.id == star) else panic("it was drawn from these")
  expect read<Report>(reply) == @board.linked_reports_on(on_star).last()
}

fn Scene.report_no_dip(edit self, member: TestClient, star: Str) {
  day = Days(0.25) * (@rng.below(160) - 60)
  watch = Watch { start: on_day(day), end: on_day(day + pick(edit @rng, watch_lengths)) }
  @post_watch(member, star, watch)
}

fn Scene.post_watch(edit self, member: TestClient, star: Str, watch: Watch) {
  @record(member, star, :no_dip(watch), member.post("/stars/{star}/no-dips", json.encode(watch)))
}

data Accepted is Json { id: Text, posted_at: Moment }

fn Scene.record(edit self, member: TestClient, star: Str, content: Content, reply: Reply) {
  expect reply.status() == 201
  Accepted { id, posted_at } = json.decode<Accepted>(reply.body)
  @board.posts.push(Post { id, star, author: member.name, posted_at, content })
}

fn Scene.withdraw(edit self, member: TestClient) {
  if @board.posts.is_empty() { return }
  post = pick(edit @rng, @board.posts)
  path = if post.content is :report(_) { "/reports/{post.id}" } else { "/no-dips/{post.id}" }
  is_author = post.author == member.name
  expect member.delete(path).status() == if is_author { 204 } else { 403 }
  if is_author { @board.posts.retain(each => each.id != post.id) }
}

fn Scene.move_star(edit self) {
  edit star = @board.stars[@rng.below(@board.stars.size)]
  star.position = pick(edit @rng, places)
  expect @members[0].put("/stars/{star.id}/position", json.encode(star.position)).status() == 200
}

// Another star takes the name of one that's removed.
fn Scene.remove_star(edit self, member: TestClient) {
  star = pick(edit @rng, @board.stars)
  is_keeper = member.name == @members[0].name
  status = if is_keeper { @board.remove_star(star.id, member.name) } else { 403 }
  expect member.delete("/stars/{star.id}").status() == status
  if status == 204 { @add_star(star.name) }
}

fn Scene.follow(edit self, member: TestClient, star: Str) {
  expect member.put("/follows/{star}", "").status() == 204
  @board.follows.push_unique(Follow { member: member.name, star })
}

fn Scene.unfollow(edit self, member: TestClient, star: Str) {
  expect member.delete("/follows/{star}").status() == 204
  @board.follows.retain(each => each != Follow { member: member.name, star })
}

// Whoever takes a name that was given up starts with nothing.
fn Scene.leave_and_rejoin(edit self) {
  name = @members[1].name
  expect @members[1].call("DELETE", "/me", "\{\"password\":\"{name} password\"}").status() == 204
  wait(1m)
  @board.posts.retain(post => post.author != name)
  @board.follows.retain(each => each.member != name)
  @members[1] = sign_up(name)
}

fn Scene.compare(edit self) {
  (reader, limit) = (pick(edit @rng, @members), pick(edit @rng, [1, 2, 3, 50]))
  day = Days(0.25) * (@rng.below(160) - 60)
  length = Days(pick(edit @rng, [1, 6, 60]))
  dates = Dates { start: on_day(day), end: on_day(day + length) }
  query = scenes.dates(day, day + length)
  expect read_all<Star>(reader, "/stars", limit) == @board.stars.sorted_by(star => star.name[..])
  for member in @members {
    expect read_all<Star>(member, "/follows", limit) == @board.followed_by(member.name)
    expect read_all<Thread>(member, "/feed", limit) == @board.feed_of(member.name)
    expect read_all<Ephemeris>(member, "/forecast", limit, query)
      == @board.forecast_of(member.name, dates)
  }

  for star in @board.stars {
    threads = @board.threads_on(star)
    expect read_all<Thread>(reader, "/stars/{star.id}/threads", limit) == threads
    expect read_all<NoDip>(reader, "/stars/{star.id}/no-dips", limit) == @board.no_dips_on(star)
    for report in @board.linked_reports_on(star) {
      expect read<Report>(reader.get("/reports/{report.id}")) == report
      expect read<Thread>(reader.get("/threads/{report.id}"))
        == threads.first_where(thread => thread.reports.any(shown => shown.id == report.id))
    }

    for thread in threads {
      path = "/threads/{pick(edit @rng, thread.reports).id}/ephemerides"
      expect read_all<Ephemeris>(reader, path, limit, query)
        == model.ephemerides(thread, @board.no_dips_on(star), dates)
    }
  }
}

test "every reply about a drawn board is the model's" (seed: Int) {
  set_time_limit(120s)
  with_server(() => {
    var scene = Scene(seed)
    for _ in 0..3 {
      for _ in 0..20 { scene.take_step() }
      scene.compare()
    }
  })
}

// Reports of one period only overlap, so an ephemeris is narrower than any of its own.
fn Scene.report_planet(edit self, member: TestClient, star: Str) {
  period = Days(pick(edit @rng, [4, 8])) + Days(0.001) * (@rng.below(7) - 3)
  dip = Days(0.01) * @rng.below(3)
  @post_rhythm(member, star, rhythm_of((period, 0.004), (dip, 0.02)))
}

// The watch lasts for just a window of one of the star's ephemerides, or ends a moment too soon.
fn Scene.watch_ephemeris(edit self, member: TestClient, star: Star) {
  dates = Dates { start: on_day(-15), end: on_day(60) }
  due = @board.threads_on(star)
    .flat_map(thread => model.ephemerides(thread, @board.no_dips_on(star), dates))
    .flat_map(each => each.windows)
  if due.is_empty() { return }

  window = pick(edit @rng, due)
  end = window.end - Days.units(@rng.below(2))
  @post_watch(member, star.id, Watch { start: window.start, end })
}

// The boards above seldom have a no-dip that rules out an ephemeris and none of its reports.
test "every reply is the model's when members watch drawn ephemerides' windows" (seed: Int) {
  set_time_limit(120s)
  with_server(() => {
    var scene = Scene(seed)
    (member, star) = (scene.members[0], scene.board.stars[0])
    scene.follow(member, star.id)
    for _ in 0..3 {
      for _ in 0..3 { scene.report_planet(member, star.id) }
      for _ in 0..2 { scene.watch_ephemeris(member, star) }
      scene.withdraw(member)
      scene.compare()
    }
  })
}
