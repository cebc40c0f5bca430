// Starts and stops the built server. A script begins in an empty folder, with the program's path in
// PROGRAM and its address in URL.
import exec
import io
import json { Json }
import settings
import unix
import web
import ./api { posts_per_member_and_star, posts_per_star }

data Login is Json { name: Text, password: Text }
data Joined is Json { token: Text }

// Starts the server, and waits until it says that it's ready.
pub fn start() -> exec.Child {
  program = settings.program("PROGRAM") else panic("PROGRAM isn't set")
  options = exec.Start { output: :pipe, error: :inherit, overrides: exec.any_environment() }
  :started(server) = exec.start(program, options) else panic("the server didn't start")
  if Exec.stream(server, :output)?.next() is none { panic("the server didn't start") }
  server
}

// Starts the server on the files of a board that an older build wrote.
pub fn start_on(files: [(Str, [u8])]) -> exec.Child {
  io.make_folders("data")
  for (name, contents) in files { io.save("data/{name}", contents) }
  start()
}

pub fn join(name: Str) -> web.Client { sign_in("/join", name) }
pub fn log_in(name: Str) -> web.Client { sign_in("/login", name) }

// Returns just enough members to fill a star with posts.
pub fn join_team() -> List<web.Client> {
  List.filled_by(posts_per_star / posts_per_member_and_star, number => join("member{number}"))
}

fn sign_in(route: Url, name: Str) -> web.Client {
  url = settings.url("URL") else panic("URL isn't set")
  guest = web.Client { site: web.site(url) }
  login = Login { name, password: "a long password" }
  token = guest.post_json<Joined>(route, json.encode(login)).token
  web.Client { ..guest, auth: web.bearer_from_secret(copy token, url) }
}

pub fn stop(server: exec.Child) {
  // On Windows, :term is a kill.
  stopped = exec.stop(server, :term, 10s)
  if stopped is not :exited(0) and Process.system() is not :windows {
    panic("the server didn't stop cleanly")
  }
}
