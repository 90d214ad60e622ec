// Helpers for the scripts that change the most that one organizer can book: 5,000 meetings. That
// has to happen in one change, and only the built server shows whether it gets enough time and
// memory.
import error
import exec
import io
import json { Json }
import tasks
import web
import ./built {
  Participant, Saved, Window, add_interpreter, codes, profile, put, signed_in, start, time_after,
}

data Agenda is Json { bookings: List<json.RawJson> }
data Notice { number: Int, kind: Text }
data Inbox is Json { notices: List<Notice> }

const meetings = 5_000
const minutes_apart = 75

pub const always = Window { start: "2000-01-01T00:00:00Z", end: "3000-01-01T00:00:00Z" }

// Ann books each of her meetings from these interpreters, each given by their number and limit. The
// data is kept in the folder "booked", for `check_change`.
pub fn book_everything(url: Url, interpreters: [(Int, Int)]) {
  server = start()
  (boss, ann) = (signed_in(url, "/login", "boss"), signed_in(url, "/join", "ann"))
  put(boss, "/members/ann/roles", `{"organizer":true,"interpreter":false}`)
  for (n, limit) in interpreters { add_interpreter(url, boss, n, limit, [always]) }

  origin = Clock.now().round_up(24h) + 24h
  people = codes.map(code => Participant { name: code, speaks: [code] })
  meeting = json.object()
    .put("title", "é".repeat(100))
    .put("minutes", 60)
    .put("participants", people)
    .finish()

  // Four clients at once can share a write to the disk.
  _ = tasks.map_index(4, client => {
    for i in client..meetings by 4 {
      id = ann.post_json<Saved>("/meetings", meeting).id
      booking = json.object().put("start", time_after(origin, i * minutes_apart)).finish()
      put(ann, "/meetings/{id}/booking", booking)
    }
  })

  _ = exec.stop(server, :kill, 0s)
  io.remove_tree("booked")
  io.rename("data", "booked")
}

pub fn is_booked(interpreter: web.Client) -> Bool {
  not interpreter.get_json<Agenda>("/interpreter/bookings?limit=1").bookings.is_empty()
}

// Every way in which one request repairs or calls off many bookings.
pub type Way =
  | organizer_loses_role
  | organizer_leaves
  | interpreter_loses_role
  | interpreter_leaves
  | interpreter_withdraws

pub const drop_outs: List<Way> = [
  :interpreter_loses_role,
  :interpreter_leaves,
  :interpreter_withdraws,
]

pub fn send(url: Url, way: Way) {
  (no_roles, leave) = (`{"organizer":false,"interpreter":false}`, web.Request { method: "DELETE" })
  match way {
    :organizer_loses_role => put(signed_in(url, "/login", "boss"), "/members/ann/roles", no_roles)
    :organizer_leaves => _ = signed_in(url, "/login", "ann").request("/me", leave)
    :interpreter_loses_role =>
      put(signed_in(url, "/login", "boss"), "/members/member0/roles", no_roles)
    :interpreter_leaves => _ = signed_in(url, "/login", "member0").request("/me", leave)
    :interpreter_withdraws =>
      put(signed_in(url, "/login", "member0"), "/interpreter?withdraw=true", profile(0, 30, []))
  }
}

// Whether her last 200 notices of 5,000 are of this kind.
pub fn is_told(ann: web.Client, kind: Str) -> Bool {
  soon(() => {
    newest = ann.get_json<Inbox>("/notices?limit=200").notices
    newest.first()?.number == meetings and newest.all(notice => notice.kind == kind)
  })
}

// It waits, since a member's rows are deleted some time after they've left.
pub fn soon<E>(is_done: fn() -> Bool fails E) -> Bool {
  for _ in 0..1_200 {
    if is_done() { return true }
    _ = tasks.sleep(100ms)
  }

  false
}

fn copy_folder(from: Path, to: Path) {
  io.make_folders(to)
  for name in io.list_names(from) { io.copy_file("{from}/{name}", "{to}/{name}") }
}

// Runs `change` on a server that starts from the booked data, and panics unless it returns true.
pub fn check_change(url: Url, name: Str, change: fn() -> Bool fails error.Error) {
  copy_folder("booked", "data")
  server = start()
  if not is_booked(signed_in(url, "/login", "member1")) { panic("the bookings were lost") }
  worked = change() catch e {
    Log.line("{name}: {e}")
    false
  }

  _ = exec.stop(server, :kill, 0s)
  io.remove_tree("data")
  if not worked { panic("this didn't work: {name}") }
}
