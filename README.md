# Meetings in Four Languages

An HTTP service that books interpreters for meetings in German, French, Italian and Romansh (`de`,
`fr`, `it`, `rm`). Organizers list who speaks and understands what, and interpreters enter their
directions and availability. The service finds the missing links, lists possible times, and books a
small team, with a language plan and alternating turns.

## Running it

    stet build
    ADMIN_NAME=admin ADMIN_PASSWORD='a long password' tmp/main

It listens on `HOST`:`PORT` (127.0.0.1:8080), and keeps its data in the folder `DATA` (data/). In
another shell, make Ann an organizer and Ida an interpreter, and book a meeting:

    api=http://127.0.0.1:8080
    field() { python3 -c "import json, sys; print(json.load(sys.stdin)['$1'])"; }
    token() { curl -s $api/$1 -d "name=$2&password=a+long+password" | field token; }
    call() { curl -s -H "Authorization: Bearer $1" -X $2 "$api$3" ${4:+--json} ${4:+"$4"}; echo; }

    admin=$(token login admin) ann=$(token join ann) ida=$(token join ida)
    call $admin PUT /members/ann/roles '{"organizer": true, "interpreter": false}'
    call $admin PUT /members/ida/roles '{"organizer": false, "interpreter": true}'

    call $ida PUT /interpreter '{"name": "Ida", "max_turn_minutes": 45,
      "directions": [{"from": "rm", "to": "de"}],
      "availability": [{"start": "2030-03-04T08:00:00+01:00", "end": "2030-03-04T12:00:00+01:00"}]}'

    id=$(call $ann POST /meetings '{"title": "Storm damage", "minutes": 45, "participants": [
      {"name": "Gian", "speaks": ["rm"], "understands": ["de"]},
      {"name": "Urs", "speaks": ["de"]}]}' | field id)

    call $ann GET "/meetings/$id/times?from=2030-03-04T00:00:00Z&until=2030-03-09T00:00:00Z"
    call $ann PUT /meetings/$id/booking '{"start": "2030-03-04T09:00:00Z"}'

The last two calls answer:

    {"times": [{"earliest_start": "2030-03-04T07:00:00Z", "latest_start": "2030-03-04T10:15:00Z"}]}

    {"start": "2030-03-04T09:00:00Z", "end": "2030-03-04T09:45:00Z",
     "team": [{"id": "m07c…", "name": "Ida"}],
     "speakers": [{"name": "Gian", "language": "rm"}, {"name": "Urs", "language": "de"}],
     "crews": [{"channels": [
       {"floor": "rm", "from": "rm", "to": "de", "interpreter": "m07c…", "listeners": ["Urs"]}]}],
     "turns": [{"start": "2030-03-04T09:00:00Z", "end": "2030-03-04T09:45:00Z", "crew": 0}]}

A *channel* is what one interpreter does while a participant speaks its `floor` language. If `from`
is another language, it's the second half of a relay. A meeting that's longer than an interpreter's
limit has two *crews*, which take `turns`. Whoever's limit covers the whole meeting may be in both.

## Routes

| Who | Route | What it does |
|-|-|-|
| Anyone | `POST /join`, `POST /login` | Takes `name` and `password`, and returns a `token` |
| Member | `POST /logout`, `DELETE /me` | Ends the session, or deletes the account |
| Member | `PUT /me/password` | Takes `old_password` and `new_password` in JSON, ends all of their sessions, and returns a new `token` |
| Administrator | `PUT /members/:name/roles` | Sets `organizer` and `interpreter` |
| Interpreter | `PUT`, `GET /interpreter` | Their whole profile. With `?withdraw=true`, a `PUT` calls off the bookings that no longer fit |
| Interpreter | `GET /interpreter/bookings` | Their upcoming meetings and turns |
| Organizer | `POST`, `GET /meetings` | Adds a meeting, or lists theirs |
| Organizer | `GET`, `PUT`, `DELETE /meetings/:id` | A meeting, with its `missing_links`, `booking` and `status` (`open`, `booked` or `called_off`) |
| Organizer | `GET /meetings/:id/times?from=&until=` | The ranges of minutes at which it could start |
| Organizer | `GET /meetings/:id/plan?start=` | The plan that it would have, without booking it |
| Organizer | `PUT`, `DELETE /meetings/:id/booking` | Books it or moves it to `start`, or cancels |

Times are RFC 3339 in whole minutes (in a query, write `+` as `%2B`), and come back in UTC. A list
takes `limit`, and `from` with the `next` of the page before. An error has an `error` code and a
`message`, such as 409 `no_team`, `in_the_past` or `booked`. `GET /healthz` is a readiness check.
NOTES.md has the finer rules and the limits.

A new password has to be one that joining would accept, and a wrong old one gets 403 `bad_password`.
**A forgotten password can't be reset,** even by an administrator, since whoever could reset it
could read that member's meetings.

## How sure it is

**Proved of what's saved, for every route** (src/valid.stet). A new server starts out this way, and
no change can make it otherwise:
- In a booked meeting, every participant can follow every speaker in every turn, through at most two
  interpreters, who each work in one direction at a time.
- Nobody is booked for participants who already understand each other.
- Any two of an interpreter's bookings are at least 15 minutes apart.
- Until a meeting ends, each of its interpreters is available throughout, is asked only for
  directions that they entered, and never works in it for longer than their limit without a break.
  The proof takes any minute off as a break. It also assumes that the clock isn't set back to before
  the end of a meeting that was over.

It's also proved that only its organizer changes or books a meeting, though its team or an
administrator can call it off. Only an administrator gives a role, and only its owner writes a
profile, though an administrator can remove one. No meeting is added or edited so that two of its
participants have the same name. The store still checks all of this at each change, and tests show
that it refuses a bad one. The proofs trust the store and sign-in, and say nothing of rows that an
earlier version saved.

A new booking is proved to start at least 15 minutes after its team's noted stop, and after the work
that they did in the booking that it replaces. Noting the stop, when a booking that has begun is
given up, is only tested.

**Checked on every booking:** the search for a team isn't proved. Its plan goes through a proved
check, and the request fails if it doesn't pass. The proofs above rest on that check, so they don't
say that a meeting which needs interpreters is ever accepted. Tests do. The limit of 5,000 meetings
is checked at each change, and isn't proved.

**Proved of a plan as it's shown:**
- The team, the speakers' languages, the channels and the turns are those of the booking, and the
  turns fill the meeting with no gap.
- In each crew, whoever doesn't understand a spoken language is listed on a channel for it, in a
  language that they understand, and on no second one. If an earlier version saved two participants
  with the same name, they can't be told apart there.
- For a booking, its interpreter is shown just the turns and directions that its organizer is shown
  for them.

Those proofs stop at the records that are then written as JSON. That the routes pass them the right
meeting and booking, and that an agenda lists all of an interpreter's bookings, is only tested.

**Proved of privacy** (src/privacy.stet): for anyone but a meeting's organizer, who takes part makes
no difference to the reply or the refusal from an agenda, a meeting, its times or its plan. That's
for the same booking, so it doesn't hide which interpreters are busy, or which directions they're
asked for. It says nothing of timing. Apart from the store's own checks, a saved meeting is opened
only for its organizer, or to give its title to an interpreter who's booked for it. The list of
meetings and the routes that write are only tested, by comparing two servers whose participants
differ.

**Also proved:**
- The planner never books someone whose limit is shorter than the meeting while it leaves out a
  colleague who has a longer limit and offers all that's asked of them. That it's given everyone who
  is free to choose from is only tested.
- Joining an interpreter's windows adds no minute that they didn't enter.

**Only tested:**
- That a team is found whenever two crews could do it, that as few listeners as possible depend on a
  relay, and that the turns are as few as the limits allow. A model tries every team, for small
  meetings of any length.
- That the team is small. The same model checks that nobody is spare, with a relay or without, and
  larger teams are planned again without each member. The search doesn't promise the smallest
  possible team.
- That a booking or an edit is accepted exactly when a team is free, and that the possible times
  agree. A plain diary checks that for two organizers and four interpreters, and reads the rules
  back from the replies.
- That an edit of names keeps the booking, and that no edit brings in a new interpreter while the
  team can still serve. The same diary checks that.
- That a withdrawal calls off only the bookings that no longer fit, that 5,000 can be called off at
  once, and that joining an interpreter's windows loses none of their time.
- That a change of password shuts out the old one and every old token, also in a race or after a
  crash.
- The missing links, which role each route needs, requests that race, and that a confirmed booking
  survives crashes and disk faults.
