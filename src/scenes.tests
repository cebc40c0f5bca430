// Steps for the tests that run the real server on a simulated network, disk and clock.
import json
import server/scenarios { Reply, TestClient, anonymous, as_user }
import ./main
import ./sky { Declination, Position, RightAscension }

pub fn with_server(scene: fn()) { scenarios.run(main.main, scene) }

pub fn sign_up(name: Str) -> TestClient {
  as_user(name).with_login(anonymous().post("/join", "name={name}&password={name}+password", :form))
}

pub fn post_star(
  client: TestClient,
  name: Str,
  ra: RightAscension = 10,
  dec: Declination = 20,
) -> Reply {
  client.post(
    "/stars",
    json.object().put("name", name).put("position", Position { ra, dec }).finish(),
  )
}
