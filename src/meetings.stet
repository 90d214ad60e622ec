// The routes by which an organizer lists a meeting's participants.
import json { Json }
import time { Timestamp }
import server/http { Created, Reply, Request, Response, SignedIn }
import server/private_rows { Private }
import server/verbs { Verbs }
import ./access
import ./calendar
import ./languages { MissingLink, Name }
import ./paging { PageQuery }
import ./plan_view { PlanView }
import ./plans { MeetingMinutes, Plan }
import ./scheduling
import ./state { Booking, database, Meeting, MeetingKey, Participants, State }
import ./valid

pub fn add_routes(edit router: http.Router<Text>) {
  router.write("POST /meetings", create)
  router.read("GET /meetings", list)
  router.read("GET /meetings/:id", show)
  router.write("PUT /meetings/:id", update)
  router.write("DELETE /meetings/:id", delete)
}

// The saved type can't ask this, since an earlier version let a name be repeated.
type NewParticipants = Participants
  where languages.have_distinct_names(it), "must each have a different name"

data MeetingForm is Json { title: Name, minutes: MeetingMinutes, participants: NewParticipants }

fn MeetingForm.meeting(self) -> Meeting {
  Meeting { title: @title, minutes: @minutes, participants: @participants }
}

type Status = open | booked | called_off

fn status_of(booking: Booking?) -> Status {
  held = booking else return :open
  if held.is_called_off { :called_off } else { :booked }
}

// The start that's booked, or that was until it was called off.
fn start_of(booking: Booking?) -> Timestamp? { calendar.timestamp((try booking).span.start) }

pub data MeetingView is Json {
  id: Text,
  title: Text,
  minutes: Int,
  participants: Participants,
  missing_links: List<MissingLink>,
  status: Status,
  start: Timestamp?,
  booking: PlanView?,
}

fn view(state: State, key: MeetingKey, meeting: Meeting) -> MeetingView {
  booking = state.bookings.get(key)
  MeetingView {
    id: key.1,
    title: meeting.title,
    minutes: meeting.minutes,
    participants: meeting.participants,
    missing_links: languages.missing_links(meeting.participants),
    status: status_of(booking),
    start: start_of(booking),
    booking: state.live_booking(key).map(held => plan_view.of(state, meeting.participants, held)),
  }
}

fn create(caller: SignedIn<Text>, request: Request, form: MeetingForm) -> Response {
  database.write(request, caller, (state, tx) => {
    organizer = access.organizer_writing(state, tx)
    (id, meeting) = (tx.new_id(), form.meeting())
    state.meetings.insert(organizer.key(id), Private(organizer.id(), meeting))
    Created(view(state, organizer.key(id), meeting)).respond()
  })
}

fn show(caller: SignedIn<Text>, request: Request, id: Str) -> MeetingView {
  database.read(request, state => view_of(state, caller, id))
}

pub fn view_of(state: State, caller: SignedIn<Text>, id: Str) -> MeetingView {
  organizer = access.organizer_reading(state, caller)
  view(state, organizer.key(id), organizer.meeting(state, id))
}

data Summary { id: Text, title: Text, minutes: Int, status: Status, start: Timestamp? }
data MeetingPage { meetings: List<Summary>, next: Text? }
MeetingPage is Json { writes_null = true }

fn list(caller: SignedIn<Text>, request: Request, query: PageQuery) -> MeetingPage {
  database.read(request, state => {
    organizer = access.organizer_reading(state, caller)
    rows = state.meetings.all().under(organizer.id())
    page = rows.page(query.from, query.limit, ((_, id), stored) => {
      meeting = try organizer.read(stored)
      booking = state.bookings.get(organizer.key(id))
      Summary {
        id,
        title: meeting.title,
        minutes: meeting.minutes,
        status: status_of(booking),
        start: start_of(booking),
      }
    })

    MeetingPage { meetings: page.items, next: page.next }
  })
}

// A plan knows its participants by their places in the list, and has no title or names.
fn needs_new_plan(earlier: Meeting, edited: Meeting) -> Bool {
  claim if not result {
    every plan: Plan {
      if valid.serves(plan, earlier) { valid.serves(plan, edited) }
    }
  }

  (before, after) = (earlier.participants, edited.participants)
  is_same_room = before.size == after.size and every i, person in after {
    person.speaks == before[i].speaks and person.understands == before[i].understands
  }

  edited.minutes != earlier.minutes or not is_same_room
}

fn update(caller: SignedIn<Text>, request: Request, id: Str, form: MeetingForm) -> Response {
  database.write(request, caller, (state, tx) => {
    organizer = access.organizer_writing(state, tx)
    (key, earlier, meeting) = (organizer.key(id), organizer.meeting(state, id), form.meeting())
    state.meetings.put(key, Private(organizer.id(), meeting))

    // A booked meeting keeps its start, and as much of its plan as it can. If no team fits it any
    // more, the whole edit is refused.
    if needs_new_plan(earlier, meeting) and state.live_booking(key) is some(held) {
      now = calendar.minute_at(tx.now)
      _ = scheduling.book(edit state, key, meeting, held.span.start, now, held.plan)
    }

    http.json_of(200, view(state, key, meeting))
  })
}

fn delete(caller: SignedIn<Text>, request: Request, id: Str) -> Response {
  database.write(request, caller, (state, tx) => {
    organizer = access.organizer_writing(state, tx)
    _ = organizer.meeting(state, id)
    state.meetings.remove(organizer.key(id))
    state.bookings.remove(organizer.key(id))
    http.empty(204)
  })
}
