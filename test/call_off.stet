// Calls off the most that one organizer can book: 5,000 meetings, each with the largest team. It
// has to happen in one change, and only the built server shows whether that gets enough CPU time.
import exec
import json { Json }
import settings
import tasks
import web
import ./built { Direction, Participant, Saved, Window, codes, put, signed_in, start, time_after }

data Agenda is Json { bookings: List<json.RawJson> }

const meetings = 5_000
const minutes_apart = 75

// Interpreter number `n` works out of one language, for half of each meeting.
fn profile(n: Int, windows: [Window]) -> Text {
  from = codes[n % 4]
  json.object()
    .put("name", "Interpreter {n}")
    .put("directions", codes.filter(to => to != from).map(to => Direction { from, to }))
    .put("max_turn_minutes", 30)
    .put("availability", windows)
    .finish()
}

// Ann books all 24 interpreters for each of her meetings.
fn book_everything(url: Url) {
  (boss, ann) = (signed_in(url, "/login", "boss"), signed_in(url, "/join", "ann"))
  put(boss, "/members/ann/roles", `{"organizer":true,"interpreter":false}`)
  origin = Clock.now().round_up(24h) + 24h
  always = Window {
    start: time_after(origin, 0),
    end: time_after(origin, meetings * minutes_apart),
  }

  for n in 0..24 {
    interpreter = signed_in(url, "/join", "member{n}")
    put(boss, "/members/member{n}/roles", `{"organizer":false,"interpreter":true}`)
    put(interpreter, "/interpreter", profile(n, [always]))
  }

  people = codes.map(code => Participant { name: "P", speaks: [code] })
  meeting =
    json.object().put("title", "Assembly").put("minutes", 60).put("participants", people).finish()

  // Four clients at once can share a write to the disk.
  _ = tasks.map_index(4, client => {
    for i in client..meetings by 4 {
      id = ann.post_json<Saved>("/meetings", meeting).id
      booking = json.object().put("start", time_after(origin, i * minutes_apart)).finish()
      put(ann, "/meetings/{id}/booking", booking)
    }
  })
}

fn is_booked(interpreter: web.Client) -> Bool {
  not interpreter.get_json<Agenda>("/interpreter/bookings?limit=1").bookings.is_empty()
}

fn main() {
  url = settings.url("URL") else panic("URL isn't set")
  var server = start()
  book_everything(url)
  put(
    signed_in(url, "/login", "boss"),
    "/members/ann/roles",
    `{"organizer":false,"interpreter":false}`,
  )
  if is_booked(signed_in(url, "/login", "member1")) { panic("a booking wasn't called off") }
  _ = exec.stop(server, :kill, 0s)
}
