// Signing up, logging in, changing a password, being given roles and leaving.
import error
import json { Json }
import server/account
import server/http { Anyone, NoLimit, Request, Response, SignedIn, Staff }
import server/members
import server/verbs { Verbs }
import ./calendar
import ./departures
import ./repairs
import ./state { database, Roles }

pub fn add_routes(edit router: http.Router<Text>) {
  router.write("POST /logout", log_out)
  router.with(repairs.many_bookings, group => {
    group.write("PUT /members/:name/roles", set_roles)
  })

  // These hash a password, so they get a longer time limit.
  router.with(members.slow, group => {
    group.write("POST /join", join)
    group.write("POST /login", log_in)
    group.write("PUT /me/password", change_password)
    group.write("DELETE /me", leave)
  })

  members.on_removed(edit router, database, departures.remove_member)
}

// server/members limits the rate of these two itself.
fn join(_: Anyone<NoLimit>, request: Request) -> Response {
  members.sign_up_by_name(request, database)
}

fn log_in(_: Anyone<NoLimit>, request: Request) -> Response {
  members.log_in_by_name(request, database)
}

fn log_out(caller: SignedIn<Text>, request: Request) -> Response {
  members.log_out(request, caller, database)
}

data PasswordForm is Json { old_password: account.Password, new_password: account.Password }

// The library ends all of the member's sessions, and adds a new `token` to the reply.
fn change_password(caller: SignedIn<Text>, request: Request, form: PasswordForm) -> Response {
  members.new_password(request, caller, form.old_password, form.new_password, database, (_, _) => {
    http.json(200, "\{}")
  })
}

// Ten minutes after logging in, a member has to send their password to do this.
fn leave(caller: SignedIn<Text>, request: Request) -> Response {
  password = account.password_if_sent(request)
  members.delete_account(request, caller, password, database, password_grace: 600s)
}

data RolesForm is Json { organizer: Bool, interpreter: Bool }

fn set_roles(admin: Staff<Text>, request: Request, name: Str, form: RolesForm) -> Response {
  database.write(request, admin, (state, tx) => {
    // `by_name` leaves out an email address that isn't confirmed, and this service confirms no
    // name.
    member = error.found(tx.members.any_by_name(name))
    roles = Roles { organizer: form.organizer, interpreter: form.interpreter }
    departures.set_roles(edit state, member.id, roles, calendar.minute_at(tx.now))
    tx.withhold_stored_responses(member.id)
    http.json_of(200, form)
  })
}
