// Tries the built server with the largest requests that it allows. Tests of behavior, races and
// failures are in src/.
import exec
import json { Json }
import settings
import unix
import web
import ./built {
  Participant, Saved, Window, add_interpreter, codes, put, signed_in, start, time_after,
}

data Booking is Json { team: List<json.RawJson>, turns: List<json.RawJson> }
data Booked is Json { booking: Booking }
data Times is Json { times: List<json.RawJson> }

// Interpreter number `n` is there for the whole first day, and then comes and goes in the rest of
// their 2,000 windows.
fn windows(n: Int, origin: Moment) -> List<Window> {
  List.filled_by(2_000, i => {
    (start, length) = if i == 0 { (0, 1_440) } else { (1_500 + i * 21 + n % 5, 15) }
    Window { start: time_after(origin, start), end: time_after(origin, start + length) }
  })
}

fn meeting(minutes: Int, letter: Str = "é", shift: Int = 0) -> Text {
  people = List.filled_by(500, i => {
    Participant { name: letter.repeat(98) + i.zero_pad(4), speaks: [codes[(i + shift) % 4]] }
  })

  json.object()
    .put("title", "Assembly")
    .put("minutes", minutes)
    .put("participants", people)
    .finish()
}

fn check_whole_day(organizer: web.Client, id: Str) {
  booking = organizer.get_json<Booked>("/meetings/{id}").booking
  if booking.team.size != 24 or booking.turns.size != 1_440 { panic("the booking is wrong") }
}

fn main() {
  url = settings.url("URL") else panic("URL isn't set")
  var server = start()
  boss = signed_in(url, "/login", "boss")
  put(boss, "/members/boss/roles", `{"organizer":true,"interpreter":false}`)
  origin = Clock.now().round_up(24h) + 24h
  for n in 0..24 {
    add_interpreter(url, boss, n, limit: 1, windows: windows(n, origin))
  }

  // All 24 are needed, and they're together on the first day and once in each later window.
  short = boss.post_json<Saved>("/meetings", meeting(10)).id
  (from, until) = (time_after(origin, 0), time_after(origin, 31 * 1_440))
  found = boss.get_json<Times>("/meetings/{short}/times?from={from}&until={until}")
  if found.times.size != 2_000 { panic("a possible time is missing") }

  long = boss.post_json<Saved>("/meetings", meeting(1_440)).id
  put(boss, "/meetings/{long}/booking", json.object().put("start", from).finish())

  // An edit of every name, and then two that plan the meeting again from its team.
  for minutes in [1_440, 1_439, 1_440] { put(boss, "/meetings/{long}", meeting(minutes, "ü")) }
  check_whole_day(boss, long)

  // Everyone changes language, and the same channels serve them.
  put(boss, "/meetings/{long}", meeting(1_440, "ü", shift: 1))
  check_whole_day(boss, long)

  // It's cut to two turns, and then runs over by all that it can.
  put(boss, "/meetings/{long}", meeting(2, "ü"))
  end = json.object().put("end", time_after(origin, 1_440)).finish()
  put(boss, "/meetings/{long}/booking/end", end)

  // The booking is really on the disk.
  _ = exec.stop(server, :kill, 0s)
  server = start()
  check_whole_day(boss, long)

  // On Windows, :term is a kill.
  stopped = exec.stop(server, :term, 10s)
  if stopped is not :exited(0) and Process.system() is not :windows {
    panic("the server didn't stop cleanly")
  }
}
