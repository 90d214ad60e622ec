// A service that books interpreters for meetings. NOTES.md lists the rules that must always hold.

import cores
import settings
import system
import server/auth
import server/config
import server/http
import server/members
import server/private_rows
import server/saved_state
import ./access
import ./accounts
import ./agenda
import ./bookings
import ./inbox
import ./interpreters
import ./meetings
import ./privacy
import ./repairs
import ./state { admin_role, database }

// A saved meeting or notice can only be opened by the store's rules, and by functions that say
// whom or what it's for.
claim never uses private_rows.read_as except [
  access.meeting_to_repair,
  access.organizer_reading,
  access.organizer_writing,
  access.own_notice,
  access.title_for_notice,
  access.title_for_team,
  state.State.rules,
]

fn add_routes(edit router: http.Router<Text>) {
  accounts.add_routes(edit router)
  agenda.add_routes(edit router)
  inbox.add_routes(edit router)

  // The longest lists of participants and of availability need this much.
  router.with(http.Options { max_body: 1 << 20 }, group => {
    interpreters.add_routes(edit group)
    meetings.add_routes(edit group)
  })

  bookings.add_routes(edit router)
  router.health("/healthz", () => true)
}

fn sign_in(request: http.SignInRequest) -> auth.SignIn<Text> {
  members.identify_caller(request, database.members())
}

// HOSTS lists the names that the server answers to, and DATA is the folder for its data.
fn main() {
  system.private_file_modes()  // so that this machine's other users can't read what it saves
  host = settings.host("HOST") else "127.0.0.1"
  port = settings.port("PORT") else 8080

  http_config = http.Config {
    staff_role: admin_role,
    max_body: 65_536,
    logged_params: ["id"],  // The log shows each write's :id, so it mustn't be a secret.
  }

  // Check the settings first, since opening the data may upgrade it, and that can't be undone.
  http_config.validate(host)
  store_options = saved_state.Options { max_change_bytes: repairs.max_change_bytes }
  with saved_state.Store = database.open(store_options) {
    members.add_admin_from_env("ADMIN_NAME", "ADMIN_PASSWORD", database, admin_role)
    cores.each(config.core_count(port), _ => {
      http.serve(
        host,
        port,
        http_config,
        sign_in,
        http.coded_errors,
        add_routes,
        store: database.upkeep(),
      )
    })
  }
}
