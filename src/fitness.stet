// Whether an interpreter can do what they're booked for, going by their profile and their other
// bookings.
import ./booking_index
import ./calendar { Minute }
import ./state { Booking, MeetingKey, State }
import ./valid

// Whether it hasn't begun, or this member of its team has a turn still to finish.
fn is_needed(booking: Booking, interpreter: Str, now: Minute) -> Bool {
  claim result == valid.is_needed(booking, interpreter, now)

  now <= booking.span.start or booking.plan.has_turn_after(interpreter, now - booking.span.start)
}

// Whether the interpreter is free for what's left of the meeting, and can do their whole part.
pub fn is_fit_for(
  state: State,
  interpreter: Str,
  key: MeetingKey,
  booking: Booking,
  now: Minute,
) -> Bool {
  claim if result {
    valid.fits_profile(state, interpreter, booking, now)
      and valid.is_clear(state, interpreter, booking.span, key)
  }

  booked = booking_index.booked_near(state, interpreter, booking.span, except: key)
  true == state.profiles.read(interpreter, profile => {
    calendar.is_free(profile.availability, booked, booking.span, now)
      and booking.plan.suits(profile.interpreter(interpreter))
  })
}

// The bookings that still need the interpreter and don't fit their profile, or all that still need
// them if they have none.
pub fn conflicts(state: State, interpreter: Str, now: Minute) -> List<MeetingKey> {
  claim result.all_distinct(key => key)
  claim every key in result { state.held(interpreter, key) is not none }
  claim every key in result { not valid.can_see_through(state, interpreter, key, now) }

  claim every key: MeetingKey {
    if state.bookings.row(key) is some(booking)
        and booking.holds(interpreter)
        and valid.is_needed(booking, interpreter, now) {
      result.has(key) or valid.fits_profile(state, interpreter, booking, now)
    }
  }

  keys = booking_index.upcoming(state, interpreter, now)
  var found = List<MeetingKey>()
  for done, key in keys {
    invariant every seen in keys[..done] {
      if state.bookings.row(seen) is some(other) and valid.is_needed(other, interpreter, now) {
        found.has(seen) or valid.fits_profile(state, interpreter, other, now)
      }
    }

    booking = state.bookings.get(key) else panic("it's in the index")
    if is_needed(booking, interpreter, now)
        and not is_fit_for(state, interpreter, key, booking, now) {
      found.push(key)
    }
  }

  found
}
