// Tries the built server with the largest requests that it allows. Tests of behavior, races and
// failures are in src/.
import exec
import json { Json }
import settings
import time
import unix
import web

data Login is Json { name: Text, password: Text }
data Joined is Json { token: Text }
data Saved is Json { id: Text }
data Booking is Json { team: List<json.RawJson>, turns: List<json.RawJson> }
data Booked is Json { booking: Booking }
data Times is Json { times: List<json.RawJson> }

const password = "a long password"
const codes: List<Text> = ["de", "fr", "it", "rm"]

// Starts the server, and waits until it says that it's ready.
fn start() -> exec.Child {
  program = settings.program("PROGRAM") else panic("PROGRAM isn't set")
  options = exec.Start {
    env: [
      exec.Variable { name: "ADMIN_NAME", value: "boss" },
      exec.Variable { name: "ADMIN_PASSWORD", value: password },
    ],
    output: :pipe,
    error: :inherit,
    overrides: exec.any_environment(),
  }

  :started(server) = exec.start(program, options) else panic("the server didn't start")
  if Exec.stream(server, :output)?.next() is none { panic("the server didn't start") }
  server
}

fn signed_in(url: Url, route: Url, name: Str) -> web.Client {
  var api = web.Client { site: web.site(url) }
  token = api.post_json<Joined>(route, json.encode(Login { name, password })).token
  api.auth = web.bearer_from_secret(copy token, url)
  api
}

fn put(api: web.Client, path: Url, body: Str) {
  _ = api.request(path, web.Request { method: "PUT", body: :json(body) })
}

fn time_after(origin: Moment, minutes: Int) -> Text { "{time.Timestamp.of(origin + 1m * minutes)}" }

data Direction is Json { from: Text, to: Text }
data Window is Json { start: Text, end: Text }

// Interpreter number `n` works out of one language and in one-minute turns. They're there for the
// whole first day, and then come and go in the rest of their 2,000 windows.
fn profile(n: Int, origin: Moment) -> Text {
  from = codes[n % 4]
  directions = codes.filter(to => to != from).map(to => Direction { from, to })
  windows = List.filled_by(2_000, i => {
    (start, length) = if i == 0 { (0, 1_440) } else { (1_500 + i * 21 + n % 5, 15) }
    Window { start: time_after(origin, start), end: time_after(origin, start + length) }
  })

  json.object()
    .put("name", "Interpreter {n}")
    .put("directions", directions)
    .put("max_turn_minutes", 1)
    .put("availability", windows)
    .finish()
}

data Participant is Json { name: Text, speaks: List<Text> }

fn meeting(minutes: Int) -> Text {
  people = List.filled_by(500, i => Participant { name: "é".repeat(100), speaks: [codes[i % 4]] })
  json.object()
    .put("title", "Assembly")
    .put("minutes", minutes)
    .put("participants", people)
    .finish()
}

fn main() {
  url = settings.url("URL") else panic("URL isn't set")
  var server = start()
  boss = signed_in(url, "/login", "boss")
  put(boss, "/members/boss/roles", `{"organizer":true,"interpreter":false}`)
  origin = Clock.now().round_up(24h) + 24h
  for n in 0..24 {
    interpreter = signed_in(url, "/join", "member{n}")
    put(boss, "/members/member{n}/roles", `{"organizer":false,"interpreter":true}`)
    put(interpreter, "/interpreter", profile(n, origin))
  }

  // All 24 are needed, and they're together on the first day and once in each later window.
  short = boss.post_json<Saved>("/meetings", meeting(10)).id
  (from, until) = (time_after(origin, 0), time_after(origin, 31 * 1_440))
  found = boss.get_json<Times>("/meetings/{short}/times?from={from}&until={until}")
  if found.times.size != 2_000 { panic("a possible time is missing") }

  long = boss.post_json<Saved>("/meetings", meeting(1_440)).id
  put(boss, "/meetings/{long}/booking", json.object().put("start", from).finish())

  // The booking is really on the disk.
  _ = exec.stop(server, :kill, 0s)
  server = start()
  booking = boss.get_json<Booked>("/meetings/{long}").booking
  if booking.team.size != 24 or booking.turns.size != 1_440 { panic("the booking is wrong") }

  // On Windows, :term is a kill.
  stopped = exec.stop(server, :term, 10s)
  if stopped is not :exited(0) and Process.system() is not :windows {
    panic("the server didn't stop cleanly")
  }
}
