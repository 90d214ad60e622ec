// The route by which an interpreter sees what they're booked for.
import json { Json }
import time { Timestamp }
import server/http { Request, SignedIn }
import server/store
import server/verbs { Verbs }
import ./access
import ./calendar { Minute }
import ./languages { Language, Participant }
import ./paging { PageQuery }
import ./plan_view { PlanView }
import ./plans { Channel, Turn }
import ./state { Booking, Bookings, database, MeetingKey, State }

pub fn add_routes(edit router: http.Router<Text>) { router.read("GET /interpreter/bookings", list) }

data Job { floor: Language, from: Language, to: Language }
data OwnTurn { start: Timestamp, end: Timestamp, channels: List<Job> }
data Entry { title: Text, start: Timestamp, end: Timestamp, turns: List<OwnTurn> }
pub data Agenda { bookings: List<Entry>, next: Text? }
Agenda is Json { writes_null = true }

fn list(caller: SignedIn<Text>, request: Request, query: PageQuery) -> Agenda {
  now = calendar.minute_at(Clock.now())
  database.read(request, state => of(state, caller, query, now))
}

// Lists the meetings that haven't ended, soonest first.
pub fn of(state: State, caller: SignedIn<Text>, query: PageQuery, now: Minute) -> Agenda {
  access.require_interpreter(state, caller.id)
  page = untitled_page(state.bookings, caller.id, query, now)
  bookings = page.items.map(((key, entry)) => Entry {
    ..entry,
    title: access.title_for_team(state, caller, key)
      else panic("the index has only their bookings"),
  })

  Agenda { bookings, next: page.next }
}

// This isn't given the meetings, so nothing in them can affect which entries a page has.
fn untitled_page(
  bookings: Bookings,
  interpreter: Str,
  query: PageQuery,
  now: Minute,
) -> store.Page<(MeetingKey, Entry)> {
  rows = bookings.all_by(it => it.interpreter).under(interpreter).after((interpreter, now))
  rows.page(
    query.from,
    query.limit,
    (key, booking) => (
      key,
      Entry {
        title: "",
        start: calendar.timestamp(booking.span.start),
        end: calendar.timestamp(booking.span.end),
        turns: own_turns(booking, interpreter),
      },
    ),
  )
}

fn own_turns(booking: Booking, interpreter: Str) -> List<OwnTurn> {
  claim every turn in booking.plan.turns() {
    if plans.is_in(booking.plan.crews[turn.crew], interpreter) {
      any own in result { shows_turn(own, turn, booking, interpreter) }
    }
  }

  claim every own in result {
    not own.channels.is_empty()
      and any turn in booking.plan.turns() { shows_turn(own, turn, booking, interpreter) }
  }

  turns =
    booking.plan.turns().filter(turn => plans.is_in(booking.plan.crews[turn.crew], interpreter))
  turns.map(turn => own_turn(turn, booking, interpreter))
}

spec fn shows_turn(own: OwnTurn, turn: Turn, booking: Booking, interpreter: Str) -> Bool {
  turn.crew < booking.plan.crews.size
    and turn.start <= turn.end <= booking.plan.minutes
    and own.start == calendar.timestamp(booking.span.start + turn.start)
    and own.end == calendar.timestamp(booking.span.start + turn.end)
    and every job: Job {
      own.channels.has(job) == any channel in booking.plan.crews[turn.crew] {
        channel.interpreter == interpreter
          and job.floor == channel.floor
          and job.from == channel.direction.from
          and job.to == channel.direction.to
      }
    }
}

fn own_turn(turn: Turn, booking: Booking, interpreter: Str) -> OwnTurn {
  require turn.start <= turn.end <= booking.plan.minutes
  claim shows_turn(result, turn, booking, interpreter)

  own = booking.plan.crews[turn.crew].filter(channel => channel.interpreter == interpreter)
  OwnTurn {
    start: calendar.timestamp(booking.span.start + turn.start),
    end: calendar.timestamp(booking.span.start + turn.end),
    channels: own.map(channel => Job {
      floor: channel.floor,
      from: channel.direction.from,
      to: channel.direction.to,
    }),
  }
}

spec fn is_in_agenda(turns: [OwnTurn], start: Timestamp, end: Timestamp, job: Job) -> Bool {
  any own in turns {
    own.start == start and own.end == end and own.channels.has(job)
  }
}

spec fn is_in_plan(view: PlanView, id: Str, start: Timestamp, end: Timestamp, job: Job) -> Bool {
  any turn in view.turns {
    turn.start == start
      and turn.end == end
      and view.crews.get(turn.crew) is some(crew)
      and has_job(crew, id, job)
  }
}

spec fn has_job(crew: plan_view.CrewView, id: Str, job: Job) -> Bool {
  any channel in crew.channels {
    channel.interpreter == id
      and channel.floor == job.floor
      and channel.from == job.from
      and channel.to == job.to
  }
}

// An interpreter is shown a job in a turn exactly when the organizer is shown it under their id.
pub fn both_see_the_same_turns(
  state: State,
  people: [Participant],
  booking: Booking,
  id: Str,
) -> ProofOnly<Bool> {
  claim result

  (view, turns) = (plan_view.of(state, people, booking), own_turns(booking, id))
  planned = booking.plan.turns()
  prove if not turns.is_empty() { booking.plan.books(id) and not view.team.is_empty() }
  prove every own in turns {
    any i, shown in view.turns {
      shown.start == own.start and shown.end == own.end and shows_turn(own, planned[i], booking, id)
    }
  }

  proof_only(
    every start: Timestamp {
      every end: Timestamp {
        every job: Job {
          is_in_agenda(turns, start, end, job) == is_in_plan(view, id, start, end, job)
        }
      }
    }
  )
}
