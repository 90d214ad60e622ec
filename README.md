# Meetings in Four Languages

An HTTP service that books interpreters for meetings in German, French, Italian and Romansh (`de`,
`fr`, `it`, `rm`). Organizers list who speaks and understands what, and interpreters enter their
directions and availability. The service finds the missing links, lists possible times, and books a
small team, with a language plan and alternating turns. When an interpreter drops out, it repairs the
booking if it can, and gives a notice to everyone concerned.

## Running it

Build the server, and start it with a name and a password for its administrator:

    stet build
    ADMIN_NAME=admin ADMIN_PASSWORD='a long password' tmp/main

It listens on `HOST`:`PORT` (127.0.0.1:8080), and keeps its data in the folder `DATA` (data/). In
another shell, make Ann an organizer and Ida an interpreter, and book a meeting:

    api=http://127.0.0.1:8080
    field() { python3 -c "import json, sys; print(json.load(sys.stdin)['$1'])"; }
    token() { curl -s $api/$1 -d "name=$2&password=a+long+password" | field token; }
    call() { curl -s -H "Authorization: Bearer $1" -X $2 "$api$3" ${4:+--json} ${4:+"$4"}; echo; }

    admin=$(token login admin) ann=$(token join ann) ida=$(token join ida)
    call $admin PUT /members/ann/roles '{"organizer": true, "interpreter": false}'
    call $admin PUT /members/ida/roles '{"organizer": false, "interpreter": true}'

    call $ida PUT /interpreter '{"name": "Ida", "max_turn_minutes": 60,
      "directions": [{"from": "rm", "to": "de"}],
      "availability": [{"start": "2030-03-04T08:00:00+01:00", "end": "2030-03-04T12:00:00+01:00"}]}'

    id=$(call $ann POST /meetings '{"title": "Storm damage", "minutes": 45, "participants": [
      {"name": "Gian", "speaks": ["rm"], "understands": ["de"]},
      {"name": "Urs", "speaks": ["de"]}]}' | field id)

    call $ann GET "/meetings/$id/times?from=2030-03-04T00:00:00Z&until=2030-03-09T00:00:00Z"
    call $ann PUT /meetings/$id/booking '{"start": "2030-03-04T09:00:00Z"}'

The last two calls give the possible times, and then the booking:

    {"times": [{"earliest_start": "2030-03-04T07:00:00Z", "latest_start": "2030-03-04T10:15:00Z"}]}

    {"start": "2030-03-04T09:00:00Z", "end": "2030-03-04T09:45:00Z",
     "team": [{"id": "m07c…", "name": "Ida"}],
     "speakers": [{"name": "Gian", "language": "rm"}, {"name": "Urs", "language": "de"}],
     "crews": [{"channels": [
       {"floor": "rm", "from": "rm", "to": "de", "interpreter": "m07c…", "listeners": ["Urs"]}]}],
     "turns": [{"start": "2030-03-04T09:00:00Z", "end": "2030-03-04T09:45:00Z", "crew": 0}]}

A *channel* is what one interpreter does while a participant speaks its `floor` language. If `from`
is another language, it's the second half of a relay. A meeting that's longer than an interpreter's
limit has two *crews*, which take `turns`. Whoever's limit covers the whole meeting may be in both.

**The limit is only on working without a break.** Any minute off counts as a break, and there's no
limit for a day, so an interpreter who wants a shorter day has to enter less availability.

## Looking after it

**The data folder needs backups,** since it's the only copy of the accounts and bookings. Stop the
server while you copy it, and check that the copy is complete. The server may start from a copy that
was cut short, and then runs without its last bookings.

If the administrator has left, start the server with a new `ADMIN_NAME` and its `ADMIN_PASSWORD` to
replace them. It has to be a name that no member has, and that hasn't been an `ADMIN_NAME` before.

**A forgotten password can't be reset,** even by an administrator, since whoever could reset it
could read that member's meetings.

## Routes

| Who | Route | What it does |
|-|-|-|
| Anyone | `POST /join`, `POST /login` | Takes `name` and `password`, and returns a `token` |
| Member | `POST /logout`, `DELETE /me` | Ends the session, or deletes the account |
| Member | `PUT /me/password` | Takes `old_password` and `new_password` in JSON, ends all of their sessions, and returns a new `token` |
| Member | `GET /notices` | Their own `notices`, newest first |
| Administrator | `PUT /members/:name/roles` | Sets `organizer` and `interpreter` |
| Interpreter | `PUT`, `GET /interpreter` | Their whole profile. With `?withdraw=true`, a `PUT` drops out of the bookings that no longer fit |
| Interpreter | `GET /interpreter/bookings` | Their upcoming meetings and turns |
| Organizer | `POST`, `GET /meetings` | Adds a meeting, or lists theirs |
| Organizer | `GET`, `PUT`, `DELETE /meetings/:id` | A meeting, with its `missing_links`, `booking` and `status` (`open`, `booked` or `called_off`) |
| Organizer | `GET /meetings/:id/times?from=&until=` | The ranges of minutes at which it could start |
| Organizer | `GET /meetings/:id/plan?start=` | The plan that it would have, without booking it |
| Organizer | `PUT`, `DELETE /meetings/:id/booking` | Books it or moves it to `start`, or cancels |
| Organizer | `PUT /meetings/:id/booking/end` | Lets it run over to `end`, with the same team |

Times are RFC 3339 in whole minutes (in a query, write `+` as `%2B`), and come back in UTC. A list
takes `limit`, and `from` with the `next` of the page before. An error has an `error` code and a
`message`, such as 409 `no_team`, `in_the_past` or `booked`. `GET /healthz` is a readiness check.
A new password has to be one that joining would accept, and a wrong old one gets 403 `bad_password`.
NOTES.md has the finer rules and the limits.

## Running over

Before a booked meeting or while it's under way, its organizer can move its end, as often as needed:

    call $ann PUT /meetings/$id/booking/end '{"end": "2030-03-04T10:00:00Z"}'

The reply is the booking, in which Ida now works until 10:00. The meeting's `minutes` grow to match,
and everyone in the team gets a `changed` notice. The turns carry on without being redrawn, and
nobody new is brought in. Asking for the end that it already has changes nothing. Of these refusals,
the first that applies is given:

| Refusal | Why |
|-|-|
| 409 `not_booked` | The meeting is `open` or `called_off` |
| 409 `in_the_past` | The clock has reached the end that's booked |
| 400 | `end` is before the booked one, or more than 24 hours after the start |
| 409 `no_team` | Someone in the team is unavailable for the time that's left, would lose the break before their next meeting, or would pass their limit, as Ida would at 10:01 |

## Stand-ins and notices

An interpreter drops out by withdrawing, deleting their account or losing the role. A booking that
hasn't begun then gets a stand-in for exactly their part, or else is planned again at the same time
from the others. Failing that, someone who withdrew can be given a part that fits their new profile.
If none of that works, or it has begun, it's called off. For a deleted account, all of this happens
just after the reply.

Once a meeting has begun, its interpreters need only be available from the current minute on.
Whoever has finished their last turn may save any profile, lose the role or leave, and the booking
stays as it is. If their profile is gone, the team has their `id` with no `name`.

**No mail is sent, so clients have to ask** for `GET /notices`. Each notice has a `number`, the
minute `at` which it was made, a `kind`, and the meeting's `title`, `start` and `end`. A member's
newest 1,000 are kept, so a client that finds a gap in the numbers should read its lists again.

| For | `kind` | What it means |
|-|-|-|
| Interpreter | `booked` | The entry in their agenda is new |
| Interpreter | `changed` | Its time, or their own turns or channels, differ. It also has `old_start` |
| Interpreter | `released` | It's gone. The title and the time are those that it had |
| Organizer | `stand_in` | Only the person differs |
| Organizer | `replanned` | The plan is new, and has to be handed out again |
| Organizer | `called_off` | It needs booking again |

An organizer's notice also has the meeting's id, as `meeting`.

All of a drop-out is saved at once, and other writes wait for it. For 5,000 bookings with teams of
24, stand-ins took 3 s and new plans 9 s, or 19 s with 500 participants and 245 interpreters.

## How sure it is

`stet prove --list-claims` lists all that's proved, and `stet test --scripts` runs the tests. The
proofs trust the store and sign-in, assume that the clock isn't set back, and don't cover what an
earlier version saved.

**These are proved of what's saved, for every route** (src/valid.stet and src/rules.stet):
- In a booked meeting, everyone can follow every speaker through at most two interpreters. Nobody is
  booked for people who already understand each other.
- Until their last turn ends, each of a meeting's interpreters is available for what's left of it,
  is asked only for directions that they entered, one at a time, and never works in it for longer
  than their limit without a break.
- Any two of an interpreter's bookings are at least 15 minutes apart.
- Only its organizer edits or books a meeting, though its team or an administrator can cause a
  repair or call it off. Only an administrator gives a role.

**These are proved of the functions that work out an answer:**
- A plan is shown with its booking's speakers, channels and turns, and an interpreter is shown the
  same turns for it as the organizer.
- For the same booking, who takes part makes no difference to what anyone but the organizer gets
  from an agenda, a meeting, its times or its plan (src/privacy.stet).
- Among those it's given to choose from, a new plan prefers a longer limit as NOTES.md describes,
  and takes the first of two equal interpreters.
- A stand-in changes no colleague's part, and a new end changes no minute that was booked.
- Nobody drops out of a booking after their last turn.

**The search for a team is checked each time, and isn't proved.** A plan that doesn't pass a proved
check fails the request, so the proofs don't say that a team is ever found.

**These are only tested:**
- A team is found whenever one or two crews could do it, with as few listeners on a relay as
  possible and nobody spare. A model that tries every team checks this for small meetings.
- Bookings, possible times, edits, new ends, repairs, the break after a booking that was given up,
  and notices follow the rules. A plain diary checks these through random requests.
- The routes save what they were sent, and send what was worked out, including the missing links.
- Each route needs the right role, and no list, notice or write tells anyone else who takes part.
- A confirmed booking, a repair with its notices and a new password survive races, crashes and disk
  faults, and 5,000 bookings can be repaired or called off at once.
