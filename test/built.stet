// Helpers for the scripts that run the built server.
import exec
import json { Json }
import settings
import time
import web

data Login is Json { name: Text, password: Text }
data Joined is Json { token: Text }
pub data Saved is Json { id: Text }
pub data Participant is Json { name: Text, speaks: List<Text> }

const password = "a long password"
pub const codes: List<Text> = ["de", "fr", "it", "rm"]

// Starts the server, and waits until it says that it's ready.
pub fn start() -> exec.Child {
  program = settings.program("PROGRAM") else panic("PROGRAM isn't set")
  options = exec.Start {
    env: [
      exec.Variable { name: "ADMIN_NAME", value: "boss" },
      exec.Variable { name: "ADMIN_PASSWORD", value: password },
    ],
    output: :pipe,
    error: :inherit,
    overrides: exec.any_environment(),
  }

  :started(server) = exec.start(program, options) else panic("the server didn't start")
  if Exec.stream(server, :output)?.next() is none { panic("the server didn't start") }
  server
}

pub fn signed_in(url: Url, route: Url, name: Str) -> web.Client {
  var api = web.Client { site: web.site(url), timeout: 2m }
  token = api.post_json<Joined>(route, json.encode(Login { name, password })).token
  api.auth = web.bearer_from_secret(copy token, url)
  api
}

pub fn put(api: web.Client, path: Url, body: Str) {
  _ = api.request(path, web.Request { method: "PUT", body: :json(body) })
}

pub fn time_after(origin: Moment, minutes: Int) -> Text {
  "{time.Timestamp.of(origin + 1m * minutes)}"
}

data Direction is Json { from: Text, to: Text }
pub data Window is Json { start: Text, end: Text }

// Interpreter number `n` works out of one language.
pub fn profile(n: Int, limit: Int, windows: [Window]) -> Text {
  from = codes[n % 4]
  json.object()
    .put("name", "Interpreter {n}")
    .put("directions", codes.filter(to => to != from).map(to => Direction { from, to }))
    .put("max_turn_minutes", limit)
    .put("availability", windows)
    .finish()
}

// They join as "member" and their number.
pub fn add_interpreter(url: Url, boss: web.Client, n: Int, limit: Int, windows: [Window]) {
  interpreter = signed_in(url, "/join", "member{n}")
  put(boss, "/members/member{n}/roles", `{"organizer":false,"interpreter":true}`)
  put(interpreter, "/interpreter", profile(n, limit, windows))
}
