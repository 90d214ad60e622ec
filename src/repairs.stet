// Keeps a booking going when one of its interpreters drops out, or else calls it off.
import server/http
import ./access
import ./calendar { Minute }
import ./notices
import ./plans
import ./scheduling
import ./stand_ins
import ./state { Booking, MeetingKey, State }
import ./valid

// For a route that may repair or call off many bookings, which has to be done in one change. With a
// time limit, `cpu` no longer limits the total. Planning 5,000 of the largest teams again takes 8 s
// or more, and their notices take up to 250,000 rows.
pub const many_bookings = http.Options { cpu: 10s, time_limit: 10m, memory: 1 << 30 }
pub const max_change_bytes = 256 << 20

// Repairs these bookings of the interpreter's, and calls off those that can't be repaired.
// They're a break apart, so no repair takes anyone whom another needs.
pub fn drop_out(edit state: State, leaver: Str, keys: [MeetingKey], now: Minute) {
  // Rule 10: nobody is taken out of a booking that they could stay in.
  proved require every key in keys { not valid.can_see_through(state, leaver, key, now) }
  proved require keys.all_distinct(key => key)

  claim identical(state, State { ..old state, bookings: state.bookings, notices: state.notices })
  claim has_dropped_out(old state, state, leaver, keys, now)
  claim if valid.nobody_is_booked_twice(old state) { valid.nobody_is_booked_twice(state) }

  for done, key in keys {
    invariant identical(state, State {
      ..old state,
      bookings: state.bookings,
      notices: state.notices,
    })

    invariant has_dropped_out(old state, state, leaver, keys[..done], now)
    invariant if valid.nobody_is_booked_twice(old state) { valid.nobody_is_booked_twice(state) }

    drop_out_of(edit state, leaver, key, now)
  }
}

fn drop_out_of(edit state: State, leaver: Str, key: MeetingKey, now: Minute) {
  claim identical(state, State { ..old state, bookings: state.bookings, notices: state.notices })
  claim state.bookings.differs_only_at((old state).bookings, key)
  claim has_left(old state, state, leaver, key, now)
  claim if valid.nobody_is_booked_twice(old state) { valid.nobody_is_booked_twice(state) }

  held = state.live_booking(key) else panic("it's one of their bookings")
  if not held.plan.team().has(leaver) { panic("it's one of their bookings") }
  if repair(state, key, held, leaver, now) is some(found) {
    state.bookings.put(key, found.booking)
    notices.tell_organizer(edit state, key, found.kind, now)
  } else {
    call_off(edit state, [key])
  }
}

spec fn has_dropped_out(
  before: State,
  after: State,
  leaver: Str,
  keys: [MeetingKey],
  now: Minute,
) -> Bool {
  every key: MeetingKey {
    if keys.has(key) {
      has_left(before, after, leaver, key, now)
    } else {
      after.bookings.row(key) == before.bookings.row(key)
    }
  }
}

// The booking held the leaver, and has been called off or repaired.
spec fn has_left(before: State, after: State, leaver: Str, key: MeetingKey, now: Minute) -> Bool {
  held = before.bookings.row(key) else return false
  saved = after.bookings.row(key) else return false
  held.holds(leaver)
    and (saved == Booking { ..held, is_called_off: true }
      or is_valid_repair(before, key, held, saved, leaver, now))
}

// What `State.rules` needs to know of a repair, apart from the other bookings.
spec fn is_valid_repair(
  state: State,
  key: MeetingKey,
  held: Booking,
  saved: Booking,
  leaver: Str,
  now: Minute,
) -> Bool {
  now <= held.span.start
    and saved.span == held.span
    and not saved.is_called_off
    and (if saved.plan.books(leaver) {
      state.profiles.row(leaver) is some(profile)
        and not plans.can_work(held.plan, profile.interpreter(leaver))
    })
    and (if valid.serves_meeting(state, key, held.plan) {
      valid.serves_meeting(state, key, saved.plan)
    })
    and every id: Text {
      if saved.plan.books(id) {
        (if state.stopped.row(id) is some(minute) {
          calendar.leaves_a_break(minute, saved.span.start)
        })
          and if id == leaver
              or not held.plan.books(id)
              or valid.fits_profile(state, id, held, now) {
                valid.fits_profile(state, id, saved, now)
              }
      }
    }
}

spec fn is_team_clear(state: State, key: MeetingKey, booking: Booking) -> Bool {
  every id: Text {
    if booking.plan.books(id) { valid.is_clear(state, id, booking.span, key) }
  }
}

data Repair { booking: Booking, kind: notices.Kind }

fn repair(state: State, key: MeetingKey, held: Booking, leaver: Str, now: Minute) -> Repair? {
  claim if result is some(found) {
    is_valid_repair(state, key, held, found.booking, leaver, now)
      and is_team_clear(state, key, found.booking)
  }

  (span, team) = (held.span, held.plan.team())
  if span.start < now { return none }
  free = scheduling.free_interpreters(state, key, span, now)
  others = free.filter(who => who.id != leaver)

  // The rest of the team is free, unless the clock has been set back.
  can_stay = team.all(id => id == leaver or others.any(who => who.id == id))
  if can_stay and stand_ins.bring_in(held.plan, leaver, others) is some(plan) {
    return Repair { booking: Booking { span, plan }, kind: :stand_in }
  }

  meeting = access.meeting_to_repair(state, key)
  var plan = scheduling.plan_from_team_first(team, meeting, others)

  // Someone who still has the time, but not the limit or the directions, may do another part.
  if plan is none and free.any(who => who.id == leaver and not held.plan.suits(who)) {
    plan = scheduling.plan_from_team_first(team, meeting, free)
  }

  Repair { booking: Booking { span, plan: try plan }, kind: :replanned }
}

spec fn is_called_off_at(keys: [MeetingKey], before: State, after: State) -> Bool {
  every key: MeetingKey {
    if keys.has(key) and before.bookings.row(key) is some(booking) {
      after.bookings.row(key) == Booking { ..booking, is_called_off: true }
    } else {
      after.bookings.row(key) == before.bookings.row(key)
    }
  }
}

// Frees each whole team, since the rest of it couldn't serve the meeting alone.
pub fn call_off(edit state: State, keys: [MeetingKey]) {
  claim identical(state, State { ..old state, bookings: state.bookings })
  claim is_called_off_at(keys, old state, state)

  for key in keys {
    _ = state.bookings.update(key, booking => { booking.is_called_off = true })
  }
}
