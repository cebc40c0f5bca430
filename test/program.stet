// Steps for the scripts that run the built server.
import exec
import json { Json }
import settings
import unix
import web

data Login is Json { name: Text, password: Text }
data Joined is Json { token: Text }

// Starts the server, and waits until it says that it's ready.
pub fn start() -> exec.Child {
  program = settings.program("PROGRAM") else panic("PROGRAM isn't set")
  options = exec.Start { output: :pipe, error: :inherit, overrides: exec.any_environment() }
  :started(server) = exec.start(program, options) else panic("the server didn't start")
  if Exec.stream(server, :output)?.next() is none { panic("the server didn't start") }
  server
}

// The route is /join or /login.
pub fn sign_in(url: Url, route: Url, name: Str) -> web.Client {
  guest = web.Client { site: web.site(url) }
  login = Login { name, password: "a long password" }
  token = guest.post_json<Joined>(route, json.encode(login)).token
  web.Client { ..guest, auth: web.bearer_from_secret(copy token, url) }
}

pub fn stop(server: exec.Child) {
  // On Windows, :term is a kill.
  stopped = exec.stop(server, :term, 10s)
  if stopped is not :exited(0) and Process.system() is not :windows {
    panic("the server didn't stop cleanly")
  }
}
