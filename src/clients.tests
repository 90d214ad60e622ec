// Helpers for the tests that run the whole server.
import server/scenarios { TestClient, anonymous, as_user }
import ./main

pub fn with_server(scene: fn()) { scenarios.run(main.main, scene) }

pub fn sign_up(name: Str) -> TestClient {
  as_user(name).with_login(anonymous().post("/join", "name={name}&password={name}+password", :form))
}

pub fn log_in(name: Str) -> TestClient {
  as_user(name)
    .with_login(anonymous().post("/login", "name={name}&password={name}+password", :form))
}

// Urs only knows German, and Zoé only French.
pub const urs_and_zoe = `[{"name":"Urs","speaks":["de"]},{"name":"Zoé","speaks":["fr"]}]`

pub fn meeting_json(minutes: Int, participants: Str = urs_and_zoe, title: Str = "Claim") -> Text {
  "\{\"title\":\"{title}\",\"minutes\":{minutes},\"participants\":{participants}}"
}
