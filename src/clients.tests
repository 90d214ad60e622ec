// Helpers for the tests that run the whole server.
import json
import server/scenarios { TestClient, anonymous, as_user }
import ./main

pub fn with_server(scene: fn()) {
  scenarios.run(main.main, settings: ["ADMIN_NAME=boss", "ADMIN_PASSWORD=boss password"], scene)
}

pub fn sign_up(name: Str) -> TestClient {
  as_user(name).with_login(anonymous().post("/join", "name={name}&password={name}+password", :form))
}

pub fn logged_in(name: Str) -> TestClient {
  as_user(name)
    .with_login(anonymous().post("/login", "name={name}&password={name}+password", :form))
}

pub fn give_roles(name: Str, organizer: Bool = false, interpreter: Bool = false) {
  roles = json.object().put("organizer", organizer).put("interpreter", interpreter).finish()
  expect logged_in("boss").put("/members/{name}/roles", roles).status() == 200
}

pub fn new_organizer(name: Str) -> TestClient {
  client = sign_up(name)
  give_roles(name, organizer: true)
  client
}

// Urs only knows German, and Zoé only French.
pub const urs_and_zoe = `[{"name":"Urs","speaks":["de"]},{"name":"Zoé","speaks":["fr"]}]`

pub fn meeting_json(minutes: Int, participants: Str = urs_and_zoe, title: Str = "Claim") -> Text {
  "\{\"title\":\"{title}\",\"minutes\":{minutes},\"participants\":{participants}}"
}
