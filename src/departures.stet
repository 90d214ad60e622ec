// What becomes of a member's rows and bookings when they lose a role or leave.
import server/saved_state { Tx }
import ./breaks
import ./calendar { Minute }
import ./fitness
import ./repairs
import ./state { Roles, State }

// If the member's own meetings go in the same change, free their teams and note their stops first.
// Those interpreters can then stand in, once they've had their break.
pub fn remove_interpreter(edit state: State, member: Str, now: Minute) {
  state.profiles.remove(member)
  repairs.drop_out(edit state, member, fitness.conflicts(state, member, now), now)
}

pub fn set_roles(edit state: State, member: Str, roles: Roles, now: Minute) {
  state.roles.put(member, roles)

  // Nobody could cancel these any more.
  if not roles.organizer {
    held = state.bookings.all().under(member).to_list()
    upcoming = held.filter(((_, booking)) => booking.span.end > now)
    repairs.call_off(edit state, upcoming.map(((key, _)) => key))
    breaks.note_stops(edit state, upcoming.map(((_, booking)) => booking), now)
  }

  if not roles.interpreter { remove_interpreter(edit state, member, now) }
}

// Deletes a removed member's data. The library calls it as that member.
pub fn remove_member(edit state: State, edit tx: Tx, _member_id: Str) {
  // A new table won't compile until it's listed here.
  State { roles: _, profiles: _, meetings: _, bookings: _, stopped: _, notices: _ } = state
  now = calendar.minute_at(tx.now)
  state.roles.remove(tx.user_id)
  state.stopped.remove(tx.user_id)
  _ = state.notices.remove_range(:under(tx.user_id))
  _ = state.meetings.remove_range(:under(tx.user_id))
  breaks.note_stops(edit state, state.bookings.all().under(tx.user_id).values(), now)
  _ = state.bookings.remove_range(:under(tx.user_id))
  remove_interpreter(edit state, tx.user_id, now)
}
