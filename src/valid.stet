// NOTES.md's rules 1 to 5, as facts about everything that's saved. `State.rules` claims that each
// change keeps them true. They read the rows themselves, and use no index and none of the checks.
import server/private_rows
import ./calendar { Minute, Span }
import ./languages
import ./plans { Interpreter, Plan }
import ./state { Booking, Meeting, MeetingKey, Profile, State }

// Rules 1 and 3, and one direction at a time from rule 2.
pub spec fn serves(plan: Plan, meeting: Meeting) -> Bool {
  plan.minutes == meeting.minutes
    and plans.everyone_understands(meeting.participants, plan)
    and plans.one_direction_at_a_time(plan)
    and if languages.understand_each_other(meeting.participants) {
      every crew in plan.crews { crew.is_empty() }
    }
}

pub spec fn serves_meeting(state: State, key: MeetingKey, plan: Plan) -> Bool {
  state.meetings.row(key) is some(stored)
    and stored.read(private_rows.read_as(key.0)) is some(meeting)
    and serves(plan, meeting)
}

pub spec fn every_meeting_is_served(state: State) -> Bool {
  every key: MeetingKey {
    if state.bookings.row(key) is some(booking) and not booking.is_called_off {
      serves_meeting(state, key, booking.plan)
    }
  }
}

// The interpreter has a quarter of an hour between `span` and each of their other meetings.
pub spec fn is_clear(state: State, id: Str, span: Span, key: MeetingKey) -> Bool {
  every other_key: MeetingKey {
    if other_key != key and state.held(id, other_key) is some(other) {
      calendar.are_apart(other, span)
    }
  }
}

// The first half of rule 5.
pub spec fn nobody_is_booked_twice(state: State) -> Bool {
  every id: Text {
    every key: MeetingKey {
      if state.held(id, key) is some(span) { is_clear(state, id, span, key) }
    }
  }
}

// The rest of rule 2, rule 4 within a meeting, and the second half of rule 5.
pub spec fn fits_profile(state: State, id: Str, booking: Booking, now: Minute) -> Bool {
  Profile { directions, max_turn_minutes, availability, .. } =
    state.profiles.row(id) else return false
  who = Interpreter { id, directions, max_turn_minutes }
  plans.asks_only_what_is_offered(booking.plan, who)
    and plans.is_within_limit(booking.plan, who)
    and every minute in max(booking.span.start, now)..booking.span.end {
      calendar.covers(availability, minute)
    }
}

// The meeting hasn't begun, or the interpreter has a turn in it still to finish.
pub spec fn is_needed(booking: Booking, id: Str, now: Minute) -> Bool {
  now <= booking.span.start
    or any minute in now..booking.span.end { booking.plan.works(id, minute - booking.span.start) }
}

// The interpreter has done their part of the meeting, or can do what's left of it.
pub spec fn can_see_through(state: State, id: Str, key: MeetingKey, now: Minute) -> Bool {
  booking = state.bookings.row(key) else return false
  if not is_needed(booking, id, now) { return true }
  profile = state.profiles.row(id) else return false
  plans.can_work(booking.plan, profile.interpreter(id))
    and is_clear(state, id, booking.span, key)
    and any window in profile.availability {
      window.start <= max(booking.span.start, now) and booking.span.end <= window.end
    }
}

// A profile is free to change once its interpreter's last turn has ended.
pub spec fn every_team_can_work(state: State, now: Minute) -> Bool {
  every id: Text {
    every key: MeetingKey {
      if state.bookings.row(key) is some(booking)
          and booking.holds(id)
          and is_needed(booking, id, now) {
        fits_profile(state, id, booking, now)
      }
    }
  }
}

pub proof fn a_new_server_is_valid(now: Minute) {
  claim every_meeting_is_served(State {})
  claim nobody_is_booked_twice(State {})
  claim every_team_can_work(State {}, now)
}

pub proof fn it_stays_valid_as_time_passes(state: State, now: Minute, later: Minute) {
  require now <= later

  claim if every_team_can_work(state, now) { every_team_can_work(state, later) }
}
