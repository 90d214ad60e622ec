// Plans and books a meeting with the interpreters who are stored.
import error
import server/members { Members }
import ./booking_index
import ./breaks
import ./calendar { Minute, Span }
import ./fitness
import ./planner
import ./plans { Interpreter, MeetingMinutes, Plan }
import ./state { Booking, Meeting, MeetingKey, State }
import ./times { Offer }
import ./valid

// Fails with 409 if the start has passed, or no team is free then. A booking that the meeting
// already has isn't in the way, so it can be moved by a few minutes. For an edit, `earlier` is the
// plan that's booked.
pub fn propose(
  state: State,
  key: MeetingKey,
  meeting: Meeting,
  start: Minute,
  now: Minute,
  earlier: Plan? = none,
) -> Booking {
  claim if succeeds {
    now <= start
      and result.span.start == start
      and not result.is_called_off
      and valid.serves(result.plan, meeting)
  }

  claim if succeeds {
    every id: Text {
      if result.plan.books(id) {
        valid.is_clear(state, id, result.span, key) and valid.fits_profile(state, id, result, now)
      }
    }
  }

  claim if succeeds {
    every id: Text {
      if result.plan.books(id) { breaks.is_rested(state, id, key, now, result.span.start) }
    }
  }

  if start < now {
    fail error.conflict("That start has passed.", code: "in_the_past")
  }

  span = Span { start, end: start + meeting.minutes }
  pool = free_interpreters(state, key, span, now)
  plan = choose_plan(earlier, meeting, pool) else fail error.conflict(
    "The interpreters who are free then can't cover this meeting.",
    code: "no_team",
  )

  Booking { span, plan }
}

// An edit reuses the channels and turns if it can, and failing that tries the booked team first.
fn choose_plan(earlier: Plan?, meeting: Meeting, pool: [Interpreter]) -> Plan? {
  held = earlier else return planner.plan(meeting.participants, meeting.minutes, pool)
  if held.minutes == meeting.minutes
      and planner.reuse_channels(held, meeting.participants, pool) is some(reused) {
    return reused
  }

  plan_from_team_first(held.team(), meeting, pool)
}

// Plans from those of the pool who are in `team`, or else from all of it.
pub fn plan_from_team_first(team: [Text], meeting: Meeting, pool: [Interpreter]) -> Plan? {
  claim if result is some(made) {
    valid.serves(made, meeting) and every id: Text {
      if made.books(id) {
        any who in pool { who.id == id and plans.can_work(made, who) }
      }
    }
  }

  own = pool.filter(who => team.has(who.id))
  if not own.is_empty() and planner.plan(meeting.participants, meeting.minutes, own) is some(plan) {
    return plan
  }

  planner.plan(meeting.participants, meeting.minutes, pool)
}

// Call this in the change that saves it, so that nobody else can take the team in between.
pub fn book(
  edit state: State,
  key: MeetingKey,
  meeting: Meeting,
  start: Minute,
  now: Minute,
  earlier: Plan? = none,
) -> Booking {
  booking = propose(state, key, meeting, start, now, earlier)
  state.bookings.put(key, booking)
  booking
}

// The meeting's booking as it would be with this end, for the same team.
pub fn propose_end(
  state: State,
  accounts: Members,
  key: MeetingKey,
  end: Minute,
  now: Minute,
) -> Booking {
  claim if succeeds {
    state.bookings.row(key) is some(earlier)
      and not earlier.is_called_off
      and result.span.start == earlier.span.start
      and result.span.end == end
      and plans.begins_with(result.plan, earlier.plan)
      and every id: Text { result.plan.books(id) == earlier.plan.books(id) }
  }

  held = state.live_booking(key)
    else fail error.conflict("This meeting isn't booked.", code: "not_booked")
  if held.span.end <= now {
    fail error.conflict("This meeting has ended.", code: "in_the_past")
  }

  if end == held.span.end { return held }

  start = held.span.start
  if end < held.span.end or MeetingMinutes.of(end - start) is none {
    refusal = error.bad_request("must be from the booked end to 24 hours after the start")
    fail error.with_field(refusal, "end")
  }

  booking = Booking { span: Span { start, end }, plan: held.plan.extended_to(end - start) }

  // A deleted account's profile goes a moment later, and a new turn would then call this off.
  can_stay_on = booking.plan.team().all(id => {
    fitness.is_fit_for(state, id, key, booking, now) and accounts.get(id) is not none
  })

  if not can_stay_on {
    fail error.conflict("The team can't stay on until then.", code: "no_team")
  }

  booking
}

pub fn free_interpreters(
  state: State,
  key: MeetingKey,
  span: Span,
  now: Minute,
) -> List<Interpreter> {
  proved require now <= span.start

  claim every who in result {
    state.profiles.row(who.id) is some(profile)
      and who == profile.interpreter(who.id)
      and every minute in span.start..span.end { calendar.covers(profile.availability, minute) }
  }

  claim every who in result { valid.is_clear(state, who.id, span, key) }
  claim every who in result { breaks.is_rested(state, who.id, key, now, span.start) }

  var pool = List<Interpreter>()
  for row in state.profiles.all() {
    (id, profile) = (row.key(), row.value())
    if span.start < breaks.rested_from(state, id, key, now) { continue }
    booked = booking_index.booked_near(state, id, span, except: key)
    if calendar.is_free(profile.availability, booked, span, now) {
      pool.push(profile.interpreter(id))
    }
  }

  pool
}

// The starts that `propose` would accept, for which the whole meeting is inside the window.
pub fn possible_starts(
  state: State,
  key: MeetingKey,
  meeting: Meeting,
  window: Span,
  now: Minute,
) -> List<Span> {
  (first, last) = (max(window.start, now), window.end - meeting.minutes)
  if first > last { return [] }
  offers = state.profiles.all().filter_map(row => {
    (id, profile) = (row.key(), row.value())
    start = max(first, breaks.rested_from(state, id, key, now))
    if start > last { return none }
    rested = Span { start, end: window.end }
    booked = calendar.merge(booking_index.booked_near(state, id, rested, except: key))
    Offer {
      who: profile.interpreter(id),
      starts: calendar.free_starts(profile.availability, booked, rested, meeting.minutes),
    }
  })

  times.possible_starts(meeting.participants, meeting.minutes, offers, Span {
    start: first,
    end: last + 1,
  })
}
