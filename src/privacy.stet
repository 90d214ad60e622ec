// Proofs of rule 6. Whoever isn't a meeting's organizer gets the same reply or refusal, whoever
// takes part in it. Its booking stays as it is, so this doesn't hide who interprets, or what.
//
// Nothing calls this code. Add a function for each new GET route that opens a meeting. `GET
// /meetings` is left to tests, since a proof can't tell that a walk of a changed table is the same.
import error
import server/http { SignedIn }
import server/private_rows { Private }
import ./agenda
import ./bookings
import ./calendar { Minute, Span }
import ./meetings
import ./paging { PageQuery }
import ./state { Meeting, MeetingKey, Participants, State }

// One meeting, with its own participants and then with others.
pub data Swap { key: MeetingKey, meeting: Meeting, others: Participants }

fn Swap.put_first(self, edit state: State) { state.meetings.put(@key, Private(@key.0, @meeting)) }

fn Swap.put_second(self, edit state: State) {
  state.meetings.put(@key, Private(@key.0, Meeting { ..@meeting, participants: @others }))
}

type Outcome<T> = replied(T) | refused(error.Error)

fn outcome<T>(reply: fn() -> T fails error.Error) -> Outcome<T> {
  :replied(reply() catch refusal { return :refused(refusal) })
}

// GET /interpreter/bookings
pub fn the_agenda_hides_them(
  edit state: State,
  swap: Swap,
  caller: SignedIn<Text>,
  query: PageQuery,
  now: Minute,
) -> ProofOnly<Bool> fails nothing {
  claim result

  if caller.id == swap.key.0 { return proof_only(true) }
  swap.put_first(edit state)
  before = outcome(() => agenda.of(state, caller, query, now))
  swap.put_second(edit state)
  after = outcome(() => agenda.of(state, caller, query, now))
  proof_only(identical(before, after))
}

// GET /meetings/:id
pub fn a_meeting_hides_them(
  edit state: State,
  swap: Swap,
  caller: SignedIn<Text>,
  id: Str,
) -> ProofOnly<Bool> fails nothing {
  claim result

  if caller.id == swap.key.0 { return proof_only(true) }
  swap.put_first(edit state)
  before = outcome(() => meetings.view_of(state, caller, id))
  swap.put_second(edit state)
  after = outcome(() => meetings.view_of(state, caller, id))
  proof_only(identical(before, after))
}

// GET /meetings/:id/times
pub fn the_times_hide_them(
  edit state: State,
  swap: Swap,
  caller: SignedIn<Text>,
  id: Str,
  window: Span,
  now: Minute,
) -> ProofOnly<Bool> fails nothing {
  claim result

  if caller.id == swap.key.0 { return proof_only(true) }
  swap.put_first(edit state)
  before = outcome(() => bookings.times_of(state, caller, id, window, now))
  swap.put_second(edit state)
  after = outcome(() => bookings.times_of(state, caller, id, window, now))
  proof_only(identical(before, after))
}

// GET /meetings/:id/plan
pub fn a_preview_hides_them(
  edit state: State,
  swap: Swap,
  caller: SignedIn<Text>,
  id: Str,
  start: Minute,
  now: Minute,
) -> ProofOnly<Bool> fails nothing {
  claim result

  if caller.id == swap.key.0 { return proof_only(true) }
  swap.put_first(edit state)
  before = outcome(() => bookings.preview_of(state, caller, id, start, now))
  swap.put_second(edit state)
  after = outcome(() => bookings.preview_of(state, caller, id, start, now))
  proof_only(identical(before, after))
}
