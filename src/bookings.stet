// The routes by which an organizer plans a meeting.
import server/http { Request, SignedIn }
import server/verbs { Verbs }
import ./access
import ./calendar { Time }
import ./plan_view { PlanView }
import ./scheduling
import ./state { database }

pub fn add_routes(edit router: http.Router<Text>) { router.read("GET /meetings/:id/plan", preview) }

data PlanQuery is http.Query { start: Time }

fn preview(caller: SignedIn<Text>, request: Request, id: Str, query: PlanQuery) -> PlanView {
  (start, now) = (calendar.minute_of(query.start), Clock.now())
  database.read(request, state => {
    meeting = access.organizer_reading(state, caller).meeting(state, id)
    plan_view.of(state, meeting.participants, scheduling.plan_at(state, meeting, start, now), start)
  })
}
