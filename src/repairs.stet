// Keeps a booking going when one of its interpreters drops out.
import server/http
import ./access
import ./calendar { Minute }
import ./notices
import ./plans { Interpreter, Plan }
import ./scheduling
import ./state { Booking, MeetingKey, State }

// For a route that may repair or call off many bookings, which has to be done in one change. With a
// time limit, `cpu` no longer limits the total. Planning 5,000 of the largest teams again takes 8 s
// or more, and their notices take up to 250,000 rows.
pub const many_bookings = http.Options { cpu: 10s, time_limit: 10m, memory: 1 << 30 }
pub const max_change_bytes = 256 << 20

// Takes the interpreter out of these bookings of theirs, and calls off those that can't be
// repaired. They're a break apart, so no repair takes anyone whom another needs.
pub fn drop_out(edit state: State, leaver: Str, keys: [MeetingKey], now: Moment) {
  minute = calendar.minute_at(now)
  for key in keys {
    held = state.bookings.get(key) else panic("it's one of their bookings")
    if repair(state, key, held, leaver, minute) is some(found) {
      state.bookings.put(key, Booking { ..held, plan: found.plan })
      notices.tell_organizer(edit state, key, found.kind, minute)
    } else {
      state.call_off([key])
    }
  }
}

data Repair { plan: Plan, kind: notices.Kind }

fn repair(state: State, key: MeetingKey, held: Booking, leaver: Str, now: Minute) -> Repair? {
  if held.span.start < now { return none }
  pool = scheduling.free_interpreters(state, key, held.span, now).filter(who => who.id != leaver)
  if stand_in(held.plan, leaver, pool) is some(who) {
    return Repair { plan: held.plan.handed_over(leaver, who.id), kind: :stand_in }
  }

  plan = try scheduling.plan_keeping(held.plan.team(), access.meeting_to_repair(state, key), pool)
  Repair { plan, kind: :replanned }
}

// Of equal limits, the earliest in the pool wins.
fn stand_in(plan: Plan, leaver: Str, pool: [Interpreter]) -> Interpreter? {
  team = plan.team()
  able = pool.filter(who => not team.has(who.id) and plan.suits(Interpreter { ..who, id: leaver }))
  able.max_by(who => who.max_turn_minutes)
}
