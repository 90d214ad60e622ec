// The route by which an interpreter sees what they're booked for.
import json { Json }
import time { Timestamp }
import server/http { Request, SignedIn }
import server/verbs { Verbs }
import ./access
import ./calendar
import ./languages { Language }
import ./paging { PageQuery }
import ./state { Booking, database }

pub fn add_routes(edit router: http.Router<Text>) { router.read("GET /interpreter/bookings", list) }

data Job { floor: Language, from: Language, to: Language }
data OwnTurn { start: Timestamp, end: Timestamp, channels: List<Job> }
data Entry { title: Text, start: Timestamp, end: Timestamp, turns: List<OwnTurn> }
data Agenda { bookings: List<Entry>, next: Text? }
Agenda is Json { writes_null = true }

// Lists the meetings that haven't ended, soonest first.
fn list(caller: SignedIn<Text>, request: Request, query: PageQuery) -> Agenda {
  now = calendar.minute_at(Clock.now())
  database.read(request, state => {
    access.require_interpreter(state, caller.id)
    rows = state.bookings.all_by(it => it.interpreter).under(caller.id).after((caller.id, now))
    page = rows.page(query.from, query.limit, (key, booking) => Entry {
      title: access.title_for_team(state, caller, key)
        else panic("the index has only their bookings"),
      start: calendar.timestamp(booking.span.start),
      end: calendar.timestamp(booking.span.end),
      turns: own_turns(booking, caller.id),
    })

    Agenda { bookings: page.items, next: page.next }
  })
}

fn own_turns(booking: Booking, interpreter: Str) -> List<OwnTurn> {
  booking.plan.turns().filter_map(turn => {
    own = booking.plan.crews[turn.crew].filter(channel => channel.interpreter == interpreter)
    if own.is_empty() { return none }
    OwnTurn {
      start: calendar.timestamp(booking.span.start + turn.start),
      end: calendar.timestamp(booking.span.start + turn.end),
      channels: own.map(channel => Job {
        floor: channel.floor,
        from: channel.direction.from,
        to: channel.direction.to,
      }),
    }
  })
}
