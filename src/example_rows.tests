// Saved rows for the tests that need no server.
import server/private_rows { Private }
import ./calendar { Minute, Span }
import ./languages { Participant }
import ./plans { Plan }
import ./state { Booking, Meeting, Profile, Roles, State }

pub const review = Meeting {
  title: "Review",
  minutes: 60,
  participants: [
    Participant { name: "Urs", speaks: [:de] },
    Participant { name: "Zoé", speaks: [], understands: [:fr] },
  ],
}

pub const ida = Profile {
  name: "Ida",
  directions: [languages.Direction { from: :de, to: :fr }],
  max_turn_minutes: 60,
  availability: [Span { start: 0, end: 1000 }],
}

pub fn add_meeting(edit state: State, owner: Str, id: Str) {
  state.meetings.put((owner, id), Private(owner, review))
}

// Ida interprets the review alone.
pub fn booking_at(start: Minute) -> Booking {
  channel = plans.Channel { floor: :de, direction: ida.directions[0], interpreter: "ida" }
  plan = Plan { minutes: 60, spoken: [:de, none], crews: [[channel]], turn_minutes: 60 }
  Booking { span: Span { start, end: start + 60 }, plan }
}

pub fn example() -> State {
  var state = State {}
  state.roles.put("ann", Roles { organizer: true, interpreter: false })
  state.profiles.put("ida", ida)
  add_meeting(edit state, "ann", "0")
  state.bookings.put(("ann", "0"), booking_at(100))
  state
}
