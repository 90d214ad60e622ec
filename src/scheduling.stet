// Plans a meeting with the interpreters who are stored.
import error
import ./calendar { Minute, Span }
import ./planner
import ./plans { Interpreter, Plan }
import ./state { Meeting, State }

// Fails with 409 if the start has passed, or no team is free then.
pub fn plan_at(state: State, meeting: Meeting, start: Minute, now: Moment) -> Plan {
  if start < calendar.minute_at(now) {
    fail error.conflict("That start has passed.", code: "in_the_past")
  }

  pool = free_interpreters(state, Span { start, end: start + meeting.minutes })
  planner.plan(meeting.participants, meeting.minutes, pool) else fail error.conflict(
    "The interpreters who are free then can't cover this meeting.",
    code: "no_team",
  )
}

fn free_interpreters(state: State, span: Span) -> List<Interpreter> {
  var pool = List<Interpreter>()
  for row in state.profiles.all() {
    profile = row.value()
    if calendar.is_free(profile.availability, [], span) {
      pool.push(profile.interpreter(row.key()))
    }
  }

  pool
}
