// The stored data. rules.stet has the rules that every change to it has to pass.
part rules

import server/private_rows { Private }
import server/saved_state { Tx }
import server/store
import ./booking_index { BookingIndexes }
import ./breaks
import ./calendar { Minute, Span }
import ./fitness
import ./languages { Directions, Name, Participant }
import ./notices { Notices }
import ./plans { Interpreter, MeetingMinutes, Plan, TurnLimit }
import ./valid

pub type Participants = List<Participant> where 1 <= it.size <= 500

pub data Meeting { title: Name, minutes: MeetingMinutes, participants: Participants }

// The organizer's id, and then the meeting's.
pub type MeetingKey = (Text, Text)

// What an interpreter has entered. `availability` is merged, and includes the times that are
// booked.
pub data Profile {
  name: Name,
  directions: Directions,
  max_turn_minutes: TurnLimit,
  availability: List<Span>,
}

pub fn Profile.interpreter(self, id: Str) -> Interpreter {
  Interpreter { id, directions: @directions, max_turn_minutes: @max_turn_minutes }
}

// One that's called off holds nobody, and is only kept so that its organizer can see that.
pub data Booking { span: Span, plan: Plan, is_called_off: Bool = false }
  where span.end - span.start == plan.minutes

pub spec fn Booking.holds(self, interpreter: Str) -> Bool {
  not @is_called_off and @plan.books(interpreter)
}

pub type Bookings = store.Table<MeetingKey, Booking, store.InMemory, BookingIndexes>

pub data Roles { organizer: Bool, interpreter: Bool }

pub type State {
  pub roles: store.Table<Text, Roles> = store.Table(),       // by member
  pub profiles: store.Table<Text, Profile> = store.Table(),  // by member
  pub meetings: store.Table<MeetingKey, Private<Meeting>> = store.Table(),
  // Everyone's plans depend on these, so they aren't private, and have no title or names.
  pub bookings: Bookings = store.Table(),
  // By interpreter, when they last stopped work on a booking that was then moved or given up.
  pub stopped: store.Table<Text, Minute> = store.Table(),
  pub notices: Notices = store.Table(),
}

pub State is store.Tables

pub const database = saved_state.Database<State>.new()

// The role that server/members gives the administrator.
pub const admin_role = 1

pub fn State.roles_of(self, member: Str) -> Roles {
  @roles.get(member) else Roles { organizer: false, interpreter: false }
}

pub fn State.live_booking(self, key: MeetingKey) -> Booking? {
  booking = try @bookings.get(key)
  if booking.is_called_off { none } else { booking }
}

// The time for which this meeting holds the interpreter, going by its row and by no index.
pub spec fn State.held(self, interpreter: Str, key: MeetingKey) -> Span? {
  if @bookings.row(key) is some(booking) and booking.holds(interpreter) {
    booking.span
  } else {
    none
  }
}
