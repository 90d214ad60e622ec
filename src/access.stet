// Who may do what. Handlers look inside a meeting only through these functions, and don't test the
// caller themselves.
import error
import server/http
import server/private_rows { Private, Reader }
import server/saved_state { Tx }
import ./notices { Notice }
import ./state { Meeting, MeetingKey, State }

// A member who has the organizer's role. The field is private, so that handlers can't read a row
// themselves.
pub check Organizer { reader: Reader }

pub fn organizer_reading(state: State, caller: http.SignedIn<Text>) -> Organizer {
  claim if succeeds {
    result.reader.owner == caller.id and state.roles_of(caller.id).organizer
  }

  require_organizer(state, caller.id)
  Organizer { reader: private_rows.read_as(caller.id) }
}

// Use this inside a change, since a handler can't set who that's for.
pub fn organizer_writing(state: State, tx: Tx) -> Organizer {
  claim if succeeds {
    result.reader.owner == tx.user_id and state.roles_of(tx.user_id).organizer
  }

  require_organizer(state, tx.user_id)
  Organizer { reader: private_rows.read_as(tx.user_id) }
}

fn require_organizer(state: State, id: Str) {
  if not state.roles_of(id).organizer {
    fail error.forbidden("Ask an administrator to make you an organizer.", code: "not_organizer")
  }
}

pub fn require_interpreter(state: State, id: Str) {
  if not state.roles_of(id).interpreter {
    fail error.forbidden(
      "Ask an administrator to make you an interpreter.",
      code: "not_interpreter",
    )
  }
}

pub fn Organizer.id(self) -> Str { @reader.owner }

pub fn Organizer.key(self, meeting_id: Str) -> MeetingKey { (@id(), meeting_id) }

// Returns none if the meeting is someone else's.
pub fn Organizer.read(self, stored: Private<Meeting>) -> Meeting? {
  claim if result is not none { stored.owner == @reader.owner }

  stored.read(@reader)
}

// Someone else's meeting gets 404, as if it didn't exist.
pub fn Organizer.meeting(self, state: State, id: Str) -> Meeting {
  error.found(@read(error.found(state.meetings.get(@key(id)))))
}

// The title is all that an interpreter sees of a meeting, and only while they're booked for it.
pub fn title_for_team(state: State, caller: http.SignedIn<Text>, key: MeetingKey) -> Text? {
  claim if result is not none {
    state.bookings.row(key) is some(held)
      and not held.is_called_off
      and held.plan.team().has(caller.id)
  }

  if not (try state.live_booking(key)).plan.team().has(caller.id) { return none }
  stored = try state.meetings.get(key)
  stored.read(private_rows.read_as(stored.owner))?.title
}

// The title is also all that a notice tells of a meeting. package.stet lets only src/notices ask.
pub fn title_for_notice(state: State, key: MeetingKey) -> Text {
  title = state.meetings.read(key, stored => {
    meeting = stored.read(private_rows.read_as(stored.owner)) else panic("it's read as its owner")
    copy meeting.title
  })

  title else panic("a booking has a meeting")
}

// A repair plans a meeting in someone else's request, and tells them nothing of it. package.stet
// lets only src/repairs ask.
pub fn meeting_to_repair(state: State, key: MeetingKey) -> Meeting {
  stored = state.meetings.get(key) else panic("a booking has a meeting")
  stored.read(private_rows.read_as(key.0)) else panic("it's kept under its owner")
}

// Returns none if the notice is someone else's.
pub fn own_notice(caller: http.SignedIn<Text>, stored: Private<Notice>) -> Notice? {
  claim (result is not none) == (stored.owner == caller.id)

  stored.read(private_rows.read_as(caller.id))
}
