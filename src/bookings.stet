// The routes by which an organizer plans and books a meeting.
import error
import json { Json }
import time { Timestamp }
import server/http { Request, Response, SignedIn }
import server/private_rows { Private }
import server/verbs { Verbs }
import ./access
import ./calendar { Minute, Span, Time }
import ./plan_view { PlanView }
import ./scheduling
import ./state { database, Meeting, State }

pub fn add_routes(edit router: http.Router<Text>) {
  // A month of 500 interpreters who come and go every few minutes takes half a second.
  router.with(http.Options { cpu: 10s }, group => group.read("GET /meetings/:id/times", list_times))
  router.read("GET /meetings/:id/plan", preview)
  router.write("PUT /meetings/:id/booking", book)
  router.write("PUT /meetings/:id/booking/end", run_over)
  router.write("DELETE /meetings/:id/booking", cancel)
}

const longest_search_minutes = 31 * 24 * 60

data TimesQuery is http.Query { from: Time, until: Time }

// The meeting can start at any minute from the one to the other.
data StartRange { earliest_start: Timestamp, latest_start: Timestamp }
pub data PossibleTimes is Json { times: List<StartRange> }

fn list_times(
  caller: SignedIn<Text>,
  request: Request,
  id: Str,
  query: TimesQuery,
) -> PossibleTimes {
  (start, end) = (calendar.minute_of(query.from), calendar.minute_of(query.until))
  if not 0 < end - start <= longest_search_minutes {
    fail error.with_field(error.bad_request("must be after from, by 31 days at most"), "until")
  }

  now = calendar.minute_at(Clock.now())
  database.read(request, state => times_of(state, caller, id, Span { start, end }, now))
}

pub fn times_of(
  state: State,
  caller: SignedIn<Text>,
  id: Str,
  window: Span,
  now: Minute,
) -> PossibleTimes {
  organizer = access.organizer_reading(state, caller)
  meeting = organizer.meeting(state, id)
  starts = scheduling.possible_starts(state, organizer.key(id), meeting, window, now)
  ranges = starts.map(span => StartRange {
    earliest_start: calendar.timestamp(span.start),
    latest_start: calendar.timestamp(span.end - 1),
  })

  PossibleTimes { times: ranges }
}

data PlanQuery is http.Query { start: Time }

fn preview(caller: SignedIn<Text>, request: Request, id: Str, query: PlanQuery) -> PlanView {
  (start, now) = (calendar.minute_of(query.start), calendar.minute_at(Clock.now()))
  database.read(request, state => preview_of(state, caller, id, start, now))
}

pub fn preview_of(
  state: State,
  caller: SignedIn<Text>,
  id: Str,
  start: Minute,
  now: Minute,
) -> PlanView {
  organizer = access.organizer_reading(state, caller)
  meeting = organizer.meeting(state, id)
  booking = scheduling.propose(state, organizer.key(id), meeting, start, now)
  plan_view.of(state, meeting.participants, booking)
}

data BookingForm is Json { start: Time }

fn book(caller: SignedIn<Text>, request: Request, id: Str, form: BookingForm) -> Response {
  start = calendar.minute_of(form.start)
  database.write(request, caller, (state, tx) => {
    organizer = access.organizer_writing(state, tx)
    (key, meeting) = (organizer.key(id), organizer.meeting(state, id))

    // Asking again for the same start mustn't change the team.
    booking = if state.live_booking(key) is some(held) and held.span.start == start {
      held
    } else {
      scheduling.book(edit state, key, meeting, start, calendar.minute_at(tx.now))
    }

    http.json_of(200, plan_view.of(state, meeting.participants, booking))
  })
}

data EndForm is Json { end: Time }

fn run_over(caller: SignedIn<Text>, request: Request, id: Str, form: EndForm) -> Response {
  end = calendar.minute_of(form.end)
  database.write(request, caller, (state, tx) => {
    organizer = access.organizer_writing(state, tx)
    (key, meeting) = (organizer.key(id), organizer.meeting(state, id))
    booking = scheduling.propose_end(state, tx.members, key, end, calendar.minute_at(tx.now))
    if state.live_booking(key) != booking {
      longer = Meeting { ..meeting, minutes: booking.plan.minutes }
      state.meetings.put(key, Private(organizer.id(), longer))
      state.bookings.put(key, booking)
    }

    http.json_of(200, plan_view.of(state, meeting.participants, booking))
  })
}

fn cancel(caller: SignedIn<Text>, request: Request, id: Str) -> Response {
  database.write(request, caller, (state, tx) => {
    organizer = access.organizer_writing(state, tx)
    _ = organizer.meeting(state, id)
    state.bookings.remove(organizer.key(id))
    http.empty(204)
  })
}
