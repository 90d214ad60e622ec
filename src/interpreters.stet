// The routes by which an interpreter says what they translate, and when.
import error
import json { Json }
import server/http { Request, Response, SignedIn }
import server/verbs { Verbs }
import ./access
import ./calendar { Span, Time }
import ./fitness
import ./languages { Directions, Name }
import ./plans { TurnLimit }
import ./repairs
import ./state { database, Profile }

pub fn add_routes(edit router: http.Router<Text>) {
  router.with(repairs.many_bookings, group => { group.write("PUT /interpreter", save_profile) })

  router.read("GET /interpreter", show_profile)
}

data Window { start: Time, end: Time }
  where calendar.minute_of(start) < calendar.minute_of(end), "must end after it starts"

type Windows = List<Window> where it.size <= 2_000

data ProfileForm is Json {
  name: Name,
  directions: Directions,
  max_turn_minutes: TurnLimit,
  availability: Windows,
}

fn ProfileForm.profile(self) -> Profile {
  spans = @availability.map(window => {
    Span { start: calendar.minute_of(window.start), end: calendar.minute_of(window.end) }
  })

  Profile {
    name: @name,
    directions: @directions,
    max_turn_minutes: @max_turn_minutes,
    availability: calendar.merge(spans),
  }
}

data ProfileView is Json {
  name: Text,
  directions: Directions,
  max_turn_minutes: Int,
  availability: List<calendar.SpanView>,
}

fn view(profile: Profile) -> ProfileView {
  ProfileView {
    name: profile.name,
    directions: profile.directions,
    max_turn_minutes: profile.max_turn_minutes,
    availability: profile.availability.map(span => span.view()),
  }
}

// `withdraw` drops out of the bookings that don't fit the new profile, as when someone falls ill.
data SaveQuery is http.Query { withdraw: Bool = false }

fn save_profile(
  caller: SignedIn<Text>,
  request: Request,
  query: SaveQuery,
  form: ProfileForm,
) -> Response {
  profile = form.profile()
  database.write(request, caller, (state, tx) => {
    access.require_interpreter(state, tx.user_id)
    state.profiles.put(tx.user_id, profile)
    now = calendar.minute_at(tx.now)
    conflicts = fitness.conflicts(state, tx.user_id, now)
    if not (conflicts.is_empty() or query.withdraw) {
      fail error.conflict(
        "That doesn't fit a meeting that you're booked for. Add ?withdraw=true to save it anyway. The meeting is then repaired, or called off if it can't be.",
        code: "booked",
      )
    }

    repairs.drop_out(edit state, tx.user_id, conflicts, now)
    http.json_of(200, view(profile))
  })
}

fn show_profile(caller: SignedIn<Text>, request: Request) -> ProfileView {
  database.read(request, state => {
    access.require_interpreter(state, caller.id)
    view(error.found(state.profiles.get(caller.id)))
  })
}
