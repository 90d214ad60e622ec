// The routes by which an organizer lists a meeting's participants.
import json { Json }
import server/http { Created, Reply, Request, Response, SignedIn }
import server/private_rows { Private }
import server/verbs { Verbs }
import ./access
import ./languages { MissingLink, Name }
import ./paging { PageQuery }
import ./plans { MeetingMinutes }
import ./state { database, Meeting, Participants }

pub fn add_routes(edit router: http.Router<Text>) {
  router.write("POST /meetings", create)
  router.read("GET /meetings", list)
  router.read("GET /meetings/:id", show)
  router.write("PUT /meetings/:id", update)
  router.write("DELETE /meetings/:id", delete)
}

data MeetingForm is Json { title: Name, minutes: MeetingMinutes, participants: Participants }

fn MeetingForm.meeting(self) -> Meeting {
  Meeting { title: @title, minutes: @minutes, participants: @participants }
}

data MeetingView is Json {
  id: Text,
  title: Text,
  minutes: Int,
  participants: Participants,
  missing_links: List<MissingLink>,
}

fn view(id: Str, meeting: Meeting) -> MeetingView {
  MeetingView {
    id,
    title: meeting.title,
    minutes: meeting.minutes,
    participants: meeting.participants,
    missing_links: languages.missing_links(meeting.participants),
  }
}

fn create(caller: SignedIn<Text>, request: Request, form: MeetingForm) -> Response {
  database.write(request, caller, (state, tx) => {
    organizer = access.organizer_writing(state, tx)
    (id, meeting) = (tx.new_id(), form.meeting())
    state.meetings.insert(organizer.key(id), Private(organizer.id(), meeting))
    Created(view(id, meeting)).respond()
  })
}

fn show(caller: SignedIn<Text>, request: Request, id: Str) -> MeetingView {
  database.read(request, state => {
    view(id, access.organizer_reading(state, caller).meeting(state, id))
  })
}

data Summary { id: Text, title: Text, minutes: Int }
data MeetingPage { meetings: List<Summary>, next: Text? }
MeetingPage is Json { writes_null = true }

fn list(caller: SignedIn<Text>, request: Request, query: PageQuery) -> MeetingPage {
  database.read(request, state => {
    organizer = access.organizer_reading(state, caller)
    rows = state.meetings.all().under(organizer.id())
    page = rows.page(query.from, query.limit, ((_, id), stored) => {
      meeting = try organizer.read(stored)
      Summary { id, title: meeting.title, minutes: meeting.minutes }
    })

    MeetingPage { meetings: page.items, next: page.next }
  })
}

fn update(caller: SignedIn<Text>, request: Request, id: Str, form: MeetingForm) -> Response {
  database.write(request, caller, (state, tx) => {
    organizer = access.organizer_writing(state, tx)
    _ = organizer.meeting(state, id)
    meeting = form.meeting()
    state.meetings.put(organizer.key(id), Private(organizer.id(), meeting))
    http.json_of(200, view(id, meeting))
  })
}

fn delete(caller: SignedIn<Text>, request: Request, id: Str) -> Response {
  database.write(request, caller, (state, tx) => {
    organizer = access.organizer_writing(state, tx)
    _ = organizer.meeting(state, id)
    state.meetings.remove(organizer.key(id))
    http.empty(204)
  })
}
