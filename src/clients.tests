// Helpers for the tests that run the whole server.
import json
import server/scenarios { Reply, TestClient, anonymous, as_user }
import ./main

pub fn with_server(scene: fn()) {
  scenarios.run(main.main, settings: ["ADMIN_NAME=boss", "ADMIN_PASSWORD=boss password"], scene)
}

pub fn sign_up(name: Str) -> TestClient {
  as_user(name).with_login(anonymous().post("/join", "name={name}&password={name}+password", :form))
}

pub fn logged_in(name: Str) -> TestClient {
  as_user(name)
    .with_login(anonymous().post("/login", "name={name}&password={name}+password", :form))
}

pub fn give_roles(name: Str, organizer: Bool = false, interpreter: Bool = false) {
  roles = json.object().put("organizer", organizer).put("interpreter", interpreter).finish()
  expect logged_in("boss").put("/members/{name}/roles", roles).status() == 200
}

pub fn new_organizer(name: Str) -> TestClient {
  client = sign_up(name)
  give_roles(name, organizer: true)
  client
}

// A time on the day after the one on which a scene starts.
pub fn at(time_of_day: Str) -> Text { "2027-03-02T{time_of_day}:00Z" }

// `directions` is written as in "de>fr fr>de". With no windows, they're there from 08:00 to 18:00.
pub fn profile_json(
  name: Str,
  directions: Str,
  limit: Int = 60,
  windows: [(Text, Text)] = [],
) -> Text {
  offered = directions.words().map(word => {
    json.object().put("from", word[..2]).put("to", word[3..]).finish()
  })

  times: List<(Text, Text)> = if windows.is_empty() {
    [(at("08:00"), at("18:00"))]
  } else {
    copy windows
  }

  available =
    times.map(((start, end)) => json.object().put("start", start).put("end", end).finish())
  "\{\"name\":\"{name}\",\"directions\":[{offered.join(",")}],"
    + "\"max_turn_minutes\":{limit},\"availability\":[{available.join(",")}]}"
}

pub fn new_interpreter(
  name: Str,
  directions: Str,
  limit: Int = 60,
  windows: [(Text, Text)] = [],
) -> TestClient {
  client = sign_up(name)
  give_roles(name, interpreter: true)
  expect client.put("/interpreter", profile_json(name, directions, limit, windows)).status() == 200
  client
}

// Urs only knows German, and Zoé only French.
pub const urs_and_zoe = `[{"name":"Urs","speaks":["de"]},{"name":"Zoé","speaks":["fr"]}]`

pub fn meeting_json(minutes: Int, participants: Str = urs_and_zoe, title: Str = "Claim") -> Text {
  "\{\"title\":\"{title}\",\"minutes\":{minutes},\"participants\":{participants}}"
}

// Returns the meeting's path.
pub fn new_meeting(organizer: TestClient, minutes: Int, participants: Str = urs_and_zoe) -> Text {
  "/meetings/{organizer.post("/meetings", meeting_json(minutes, participants)).text_at("id")}"
}

pub fn book_at(organizer: TestClient, meeting: Str, start: Str) -> Reply {
  organizer.put("{meeting}/booking", json.object().put("start", start).finish())
}

// Returns the meeting's path.
pub fn booked_at(
  organizer: TestClient,
  start: Str,
  minutes: Int = 60,
  people: Str = urs_and_zoe,
) -> Text {
  meeting = new_meeting(organizer, minutes, people)
  expect book_at(organizer, meeting, at(start)).status() == 200
  meeting
}

pub fn end_at(organizer: TestClient, meeting: Str, end: Str) -> Reply {
  organizer.put("{meeting}/booking/end", json.object().put("end", end).finish())
}

// The names of a meeting's interpreters, in the order of the alphabet.
pub fn team_of(meeting: Reply) -> List<Text> {
  size = meeting.int_at("booking.team.size")
  List.filled_by(size, i => meeting.text_at("booking.team.{i}.name")).sorted()
}

// The kinds of a member's newest notices, newest first.
pub fn kinds_for(member: TestClient) -> List<Text> {
  page = member.get("/notices")
  List.filled_by(page.int_at("notices.size"), i => page.text_at("notices.{i}.kind"))
}

// Saves an empty availability, and drops out of every booking that still needs them.
pub fn withdraw(interpreter: TestClient) {
  expect interpreter.put("/interpreter?withdraw=true", never_available).status() == 200
}

pub const never_available =
  `{"name":"ill","directions":[{"from":"de","to":"fr"},{"from":"fr","to":"de"}],`
    + `"max_turn_minutes":60,"availability":[]}`
