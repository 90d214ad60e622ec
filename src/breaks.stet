// The break that an interpreter is owed after work on a booking that's then moved or given up.
import ./calendar { Minute }
import ./state { Booking, MeetingKey, State }

// The minute up to which its team has worked, or none if it hasn't begun.
fn worked_until(booking: Booking, now: Minute) -> Minute? {
  if booking.is_called_off or now <= booking.span.start { none } else { min(booking.span.end, now) }
}

pub spec fn is_rested(
  state: State,
  interpreter: Str,
  key: MeetingKey,
  now: Minute,
  start: Int,
) -> Bool {
  (if state.stopped.row(interpreter) is some(minute) { calendar.leaves_a_break(minute, start) })
    and (if state.held(interpreter, key) is some(span) and span.start < now {
      calendar.leaves_a_break(min(span.end, now), start)
    })
}

// The first start that leaves the interpreter a break after work that no booking will show: what
// they did of one that's been given up, and of this meeting's, which a new one would replace.
pub fn rested_from(state: State, interpreter: Str, key: MeetingKey, now: Minute) -> Int {
  claim every start: Minute {
    (result <= start) == is_rested(state, interpreter, key, now, start)
  }

  var from = 0
  if state.stopped.get(interpreter) is some(minute) { from = minute + calendar.break_minutes }
  _ = state.bookings.read(key, booking => {
    if worked_until(booking, now) is some(minute) and booking.plan.team().has(interpreter) {
      from = max(from, minute + calendar.break_minutes)
    }
  })

  from
}

// Remembers the work that has just been done on a booking that's no longer there.
fn note_stop(edit state: State, booking: Booking, now: Minute) {
  minute = worked_until(booking, now) else return
  if minute + calendar.break_minutes <= now { return }
  for id in booking.plan.team() {
    // Nothing is kept about a member who has left.
    if state.roles.has(id) {
      state.stopped.put(id, max(minute, state.stopped.get(id) else 0))
    }
  }
}

pub fn note_stops(edit state: State, given_up: [Booking], now: Minute) {
  claim identical(state, State { ..old state, stopped: state.stopped })
  claim every id: Text {
    if (old state.stopped).row(id) is some(minute) {
      state.stopped.row(id) is some(later) and later >= minute
    }
  }

  for booking in given_up { note_stop(edit state, booking, now) }
}
