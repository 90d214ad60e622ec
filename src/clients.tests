// Helpers for the tests that run the whole server.
import json
import server/scenarios { Reply, TestClient, anonymous, as_user }
import ./main

pub fn with_server(scene: fn()) {
  scenarios.run(main.main, settings: ["ADMIN_NAME=boss", "ADMIN_PASSWORD=boss password"], scene)
}

pub fn sign_up(name: Str) -> TestClient {
  as_user(name).with_login(anonymous().post("/join", "name={name}&password={name}+password", :form))
}

pub fn logged_in(name: Str) -> TestClient {
  as_user(name)
    .with_login(anonymous().post("/login", "name={name}&password={name}+password", :form))
}

pub fn give_roles(name: Str, organizer: Bool = false, interpreter: Bool = false) {
  roles = json.object().put("organizer", organizer).put("interpreter", interpreter).finish()
  expect logged_in("boss").put("/members/{name}/roles", roles).status() == 200
}

pub fn new_organizer(name: Str) -> TestClient {
  client = sign_up(name)
  give_roles(name, organizer: true)
  client
}

// A time on the day after the one on which a scene starts.
pub fn at(time_of_day: Str) -> Text { "2027-03-02T{time_of_day}:00Z" }

// What Urs and Zoé need.
pub const both_ways = "de>fr fr>de"

// `directions` is written as in `both_ways`. With no windows, they're there from 08:00 to 18:00.
pub fn profile_json(
  name: Str,
  directions: Str,
  limit: Int = 60,
  windows: [(Text, Text)] = [],
) -> Text {
  offered = directions.words().map(word => {
    json.object().put("from", word[..2]).put("to", word[3..]).finish()
  })

  times: List<(Text, Text)> = if windows.is_empty() {
    [(at("08:00"), at("18:00"))]
  } else {
    copy windows
  }

  available =
    times.map(((start, end)) => json.object().put("start", start).put("end", end).finish())
  "\{\"name\":\"{name}\",\"directions\":[{offered.join(",")}],"
    + "\"max_turn_minutes\":{limit},\"availability\":[{available.join(",")}]}"
}

pub fn new_interpreter(
  name: Str,
  directions: Str,
  limit: Int = 60,
  windows: [(Text, Text)] = [],
) -> TestClient {
  client = sign_up(name)
  give_roles(name, interpreter: true)
  expect client.put("/interpreter", profile_json(name, directions, limit, windows)).status() == 200
  client
}

pub const urs = `{"name":"Urs","speaks":["de"]}`
pub const zoe = `{"name":"Zoé","speaks":["fr"]}`
pub const urs_and_zoe = "[{urs},{zoe}]"

// These two need no interpreter.
pub const urs_and_bilingual_zoe = "[{urs},{zoe.replace(`"fr"`, `"fr","de"`)}]"

pub fn meeting_json(minutes: Int, participants: Str = urs_and_zoe, title: Str = "Claim") -> Text {
  "\{\"title\":\"{title}\",\"minutes\":{minutes},\"participants\":{participants}}"
}

// Returns the meeting's path.
pub fn new_meeting(organizer: TestClient, minutes: Int, participants: Str = urs_and_zoe) -> Text {
  "/meetings/{organizer.post("/meetings", meeting_json(minutes, participants)).text_at("id")}"
}

pub fn book_at(organizer: TestClient, meeting: Str, start: Str) -> Reply {
  organizer.put("{meeting}/booking", json.object().put("start", start).finish())
}

// Returns the meeting's path.
pub fn booked_at(
  organizer: TestClient,
  start: Str,
  minutes: Int = 60,
  people: Str = urs_and_zoe,
) -> Text {
  meeting = new_meeting(organizer, minutes, people)
  expect book_at(organizer, meeting, at(start)).status() == 200
  meeting
}

pub fn end_at(organizer: TestClient, meeting: Str, end: Str) -> Reply {
  organizer.put("{meeting}/booking/end", json.object().put("end", end).finish())
}

// The names of a meeting's interpreters, in the order of the alphabet.
pub fn team_of(meeting: Reply) -> List<Text> {
  size = meeting.int_at("booking.team.size")
  List.filled_by(size, i => meeting.text_at("booking.team.{i}.name")).sorted()
}

// The turns of a plan, which is given as JSON, as in "09:00 A 09:30 B 10:00". A is the first crew.
pub fn turns_in(plan: Str) -> Text {
  sent = json.parse(plan)
  var reached: Text = sent.at("start").text(), shown = copy reached[11..16]
  for turn in sent.at("turns").items() {
    expect turn.at("start").text() == reached
    reached = turn.at("end").text()
    shown.add(" {["A", "B"][turn.at("crew").int()]} {reached[11..16]}")
  }

  shown
}

// The kinds of a member's newest notices, newest first.
pub fn kinds_for(member: TestClient) -> List<Text> {
  page = member.get("/notices")
  List.filled_by(page.int_at("notices.size"), i => page.text_at("notices.{i}.kind"))
}

// The interpreter's profile, with no availability.
pub fn never_available(interpreter: TestClient) -> Text {
  "\{\"name\":\"{interpreter.name}\","
    + `"directions":[{"from":"de","to":"fr"},{"from":"fr","to":"de"}],`
    + `"max_turn_minutes":60,"availability":[]}`
}

// Saves an empty availability, and drops out of every booking that still needs them.
pub fn withdraw(interpreter: TestClient) {
  expect interpreter.put("/interpreter?withdraw=true", never_available(interpreter)).status() == 200
}
