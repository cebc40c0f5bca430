// Steps for the tests that run the real server on a simulated network, disk and clock.
import json { Json }
import server/scenarios { Reply, TestClient, anonymous, as_user }
import ./main
import ./model { DueWindow, Window }
import ./rhythm { Days, Period, Rhythm }
import ./samples { on_day, rhythm_of }
import ./sky { Declination, Position, RightAscension }
import ./watch { Watch }

pub fn with_server(scene: fn()) { scenarios.run(main.main, scene) }

pub fn sign_up(name: Str) -> TestClient {
  as_user(name).with_login(anonymous().post("/join", "name={name}&password={name}+password", :form))
}

pub fn post_star(
  client: TestClient,
  name: Str,
  ra: RightAscension = 10,
  dec: Declination = 20,
) -> Reply {
  client.post(
    "/stars",
    json.object().put("name", name).put("position", Position { ra, dec }).finish(),
  )
}

// This and the other steps that begin with `add_` return the new id.
pub fn add_star(
  client: TestClient,
  name: Str,
  ra: RightAscension = 10,
  dec: Declination = 20,
) -> Text {
  post_star(client, name, ra, dec).text_at("id")
}

pub fn add_followed_star(client: TestClient, name: Str) -> Text {
  star = add_star(client, name)
  expect client.put("/follows/{star}", "").status() == 204
  star
}

// These stars are all at TOI-270's position.
pub fn add_toi(client: TestClient, name: Str) -> Text {
  add_star(client, name, ra: 68.4155, dec: -51.9562)
}

pub fn post_report(client: TestClient, star: Str, reported: Rhythm) -> Reply {
  client.post("/stars/{star}/reports", json.encode(reported))
}

pub fn add_report(client: TestClient, star: Str, period: Period, day: Days) -> Text {
  post_report(client, star, rhythm_of((period, 0.001), (day, 0.01))).text_at("id")
}

pub fn add_no_dip(client: TestClient, star: Str, start: Days, end: Days) -> Text {
  watched = Watch { start: on_day(start), end: on_day(end) }
  client.post("/stars/{star}/no-dips", json.encode(watched)).text_at("id")
}

// Posts the reports in order, and returns their ids.
pub fn add_reports(client: TestClient, star: Str, rhythms: [Rhythm]) -> List<Text> {
  rhythms.map(rhythm => post_report(client, star, rhythm).text_at("id"))
}

pub fn dates(start: Days, end: Days) -> Text { "start={on_day(start)}&end={on_day(end)}" }

pub fn window(cycle: Int, start: Days, end: Days) -> Window {
  Window { cycle, start: on_day(start), end: on_day(end) }
}

pub fn whole(cycle: Int, start: Days, end: Days) -> DueWindow {
  DueWindow { cycle, start: on_day(start), end: on_day(end), is_partial: false }
}

pub fn partial(cycle: Int, start: Days, end: Days) -> DueWindow {
  DueWindow { ..whole(cycle, start, end), is_partial: true }
}

// A field that the type doesn't know of fails the test.
pub fn read<T: Json + Owned>(reply: Reply) -> T { json.decode_strict<T>(reply.body) }

data Page<T> { items: List<T>, next: Text? }
Page<T: Json> is Json

// Returns the items on one page of a list.
pub fn read_page<T: Json + Copy + Owned>(client: TestClient, path: Str) -> List<T> {
  read<Page<T>>(client.get(path)).items
}

// Returns the items on all of a list's pages. Each page but the last has to be full.
pub fn read_all<T: Json + Copy + Owned>(
  client: TestClient,
  path: Str,
  limit: Int = 20,
  query: Str = "",
) -> List<T> {
  var items = List<T>(), from = ""
  loop {
    page = read<Page<T>>(client.get("{path}?limit={limit}&from={from}&{query}"))
    expect page.items.size <= limit
    items.extend(page.items)
    from = page.next else return items
    expect page.items.size == limit
  }
}
