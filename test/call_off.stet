// Calls off the most that one organizer can book: 5,000 meetings, each with the largest team. It
// has to happen in one change, and only the built server shows whether that gets enough CPU time.
import exec
import io
import json { Json }
import settings
import tasks
import web
import ./built { Direction, Participant, Saved, Window, codes, put, signed_in, start, time_after }

data Agenda is Json { bookings: List<json.RawJson> }

const meetings = 5_000
const minutes_apart = 75

// Interpreter number `n` works out of one language, for half of each meeting.
fn profile(n: Int, windows: [Window]) -> Text {
  from = codes[n % 4]
  json.object()
    .put("name", "Interpreter {n}")
    .put("directions", codes.filter(to => to != from).map(to => Direction { from, to }))
    .put("max_turn_minutes", 30)
    .put("availability", windows)
    .finish()
}

// Ann books all 24 interpreters for each of her meetings.
fn book_everything(url: Url) {
  (boss, ann) = (signed_in(url, "/login", "boss"), signed_in(url, "/join", "ann"))
  put(boss, "/members/ann/roles", `{"organizer":true,"interpreter":false}`)
  origin = Clock.now().round_up(24h) + 24h
  always = Window {
    start: time_after(origin, 0),
    end: time_after(origin, meetings * minutes_apart),
  }

  for n in 0..24 {
    interpreter = signed_in(url, "/join", "member{n}")
    put(boss, "/members/member{n}/roles", `{"organizer":false,"interpreter":true}`)
    put(interpreter, "/interpreter", profile(n, [always]))
  }

  people = codes.map(code => Participant { name: code, speaks: [code] })
  meeting =
    json.object().put("title", "Assembly").put("minutes", 60).put("participants", people).finish()

  // Four clients at once can share a write to the disk.
  _ = tasks.map_index(4, client => {
    for i in client..meetings by 4 {
      id = ann.post_json<Saved>("/meetings", meeting).id
      booking = json.object().put("start", time_after(origin, i * minutes_apart)).finish()
      put(ann, "/meetings/{id}/booking", booking)
    }
  })
}

fn is_booked(interpreter: web.Client) -> Bool {
  not interpreter.get_json<Agenda>("/interpreter/bookings?limit=1").bookings.is_empty()
}

// Every way in which one request calls off many bookings.
type Way =
  | organizer_loses_role
  | organizer_leaves
  | interpreter_loses_role
  | interpreter_leaves
  | interpreter_withdraws

fn call_off(url: Url, way: Way) {
  (no_roles, leave) = (`{"organizer":false,"interpreter":false}`, web.Request { method: "DELETE" })
  match way {
    :organizer_loses_role => put(signed_in(url, "/login", "boss"), "/members/ann/roles", no_roles)
    :organizer_leaves => _ = signed_in(url, "/login", "ann").request("/me", leave)
    :interpreter_loses_role =>
      put(signed_in(url, "/login", "boss"), "/members/member0/roles", no_roles)
    :interpreter_leaves => _ = signed_in(url, "/login", "member0").request("/me", leave)
    :interpreter_withdraws =>
      put(signed_in(url, "/login", "member0"), "/interpreter?withdraw=true", profile(0, []))
  }
}

// It waits, since a member's rows are deleted some time after they've left.
fn becomes_free(interpreter: web.Client) -> Bool {
  for _ in 0..300 {
    if not is_booked(interpreter) { return true }
    _ = tasks.sleep(100ms)
  }

  false
}

fn copy_folder(from: Path, to: Path) {
  io.make_folders(to)
  for name in io.list_names(from) { io.copy_file("{from}/{name}", "{to}/{name}") }
}

fn main() {
  url = settings.url("URL") else panic("URL isn't set")
  var server = start()
  book_everything(url)
  _ = exec.stop(server, :kill, 0s)
  copy_folder("data", "booked")

  var failed = List<Text>()
  for way in Way.all {
    io.remove_tree("data")
    copy_folder("booked", "data")
    server = start()
    partner = signed_in(url, "/login", "member1")
    if not is_booked(partner) { panic("the bookings were lost") }
    worked = {
      call_off(url, way)
      becomes_free(partner)
    } catch _ {
      false
    }

    if not worked { failed.push(way.name) }
    _ = exec.stop(server, :kill, 0s)
  }

  if not failed.is_empty() { panic("the bookings weren't called off: {failed}") }
}
