# Meetings in Four Languages

An HTTP service that books interpreters for meetings in German, French, Italian and Romansh (`de`,
`fr`, `it`, `rm`). Organizers list who speaks and understands what, and interpreters enter their
directions and availability. The service finds the missing links, lists possible times, and books a
small team, with a language plan and alternating turns.

## Running it

    stet build
    ADMIN_NAME=admin ADMIN_PASSWORD='a long password' tmp/main

It listens on `HOST`:`PORT` (127.0.0.1:8080), and keeps its data in the folder `DATA` (data/). In
another shell, make Ann an organizer and Ida an interpreter, and book a meeting:

    api=http://127.0.0.1:8080
    field() { python3 -c "import json, sys; print(json.load(sys.stdin)['$1'])"; }
    token() { curl -s $api/$1 -d "name=$2&password=a+long+password" | field token; }
    call() { curl -s -H "Authorization: Bearer $1" -X $2 "$api$3" ${4:+--json} ${4:+"$4"}; echo; }

    admin=$(token login admin) ann=$(token join ann) ida=$(token join ida)
    call $admin PUT /members/ann/roles '{"organizer": true, "interpreter": false}'
    call $admin PUT /members/ida/roles '{"organizer": false, "interpreter": true}'

    call $ida PUT /interpreter '{"name": "Ida", "max_turn_minutes": 45,
      "directions": [{"from": "rm", "to": "de"}],
      "availability": [{"start": "2030-03-04T08:00:00+01:00", "end": "2030-03-04T12:00:00+01:00"}]}'

    id=$(call $ann POST /meetings '{"title": "Storm damage", "minutes": 45, "participants": [
      {"name": "Gian", "speaks": ["rm"], "understands": ["de"]},
      {"name": "Urs", "speaks": ["de"]}]}' | field id)

    call $ann GET "/meetings/$id/times?from=2030-03-04T00:00:00Z&until=2030-03-09T00:00:00Z"
    call $ann PUT /meetings/$id/booking '{"start": "2030-03-04T09:00:00Z"}'

The last two calls answer:

    {"times": [{"earliest_start": "2030-03-04T07:00:00Z", "latest_start": "2030-03-04T10:15:00Z"}]}

    {"start": "2030-03-04T09:00:00Z", "end": "2030-03-04T09:45:00Z",
     "team": [{"id": "m07c…", "name": "Ida"}],
     "speakers": [{"name": "Gian", "language": "rm"}, {"name": "Urs", "language": "de"}],
     "crews": [{"channels": [
       {"floor": "rm", "from": "rm", "to": "de", "interpreter": "m07c…", "listeners": ["Urs"]}]}],
     "turns": [{"start": "2030-03-04T09:00:00Z", "end": "2030-03-04T09:45:00Z", "crew": 0}]}

A *channel* is what one interpreter does while a participant speaks its `floor` language. If `from`
is another language, it's the second half of a relay. A meeting that's longer than an interpreter's
limit has two *crews*, which take `turns`. Whoever's limit covers the whole meeting may be in both.

## Routes

| Who | Route | What it does |
|-|-|-|
| Anyone | `POST /join`, `POST /login` | Takes `name` and `password`, and returns a `token` |
| Member | `POST /logout`, `DELETE /me` | Ends the session, or deletes the account |
| Administrator | `PUT /members/:name/roles` | Sets `organizer` and `interpreter` |
| Interpreter | `PUT`, `GET /interpreter` | Their whole profile. With `?withdraw=true`, a `PUT` calls off the bookings that no longer fit |
| Interpreter | `GET /interpreter/bookings` | Their upcoming meetings and turns |
| Organizer | `POST`, `GET /meetings` | Adds a meeting, or lists theirs |
| Organizer | `GET`, `PUT`, `DELETE /meetings/:id` | A meeting, with its `missing_links`, `booking` and `status` (`open`, `booked` or `called_off`) |
| Organizer | `GET /meetings/:id/times?from=&until=` | The ranges of minutes at which it could start |
| Organizer | `GET /meetings/:id/plan?start=` | The plan that it would have, without booking it |
| Organizer | `PUT`, `DELETE /meetings/:id/booking` | Books it or moves it to `start`, or cancels |

Times are RFC 3339 in whole minutes (in a query, write `+` as `%2B`), and come back in UTC. A list
takes `limit`, and `from` with the `next` of the page before. An error has an `error` code and a
`message`, such as 409 `no_team`, `in_the_past` or `booked`. `GET /healthz` is a readiness check.
NOTES.md has the finer rules and the limits.

## How sure it is

**Proved:** nobody is booked for participants who already understand each other.

**Checked on every booking, by a check that's proved** to pass only if:
- every participant can follow every speaker in every turn, through at most two interpreters;
- each interpreter works only in directions that they entered, and in one at a time;
- no interpreter works longer than their limit without a break;
- each is available throughout, and 15 minutes clear of the other meetings that were found for
  them. Finding those is only tested.

The store repeats these checks when a booking, its meeting or an interpreter's profile changes, and
saves nothing that fails. That it does so is tested.

**Also proved:** the turns fill the meeting with no gap. Joining an interpreter's windows adds no
minute that they didn't enter. Apart from the store's own checks, a saved meeting is opened only for
its organizer, or to give its title to an interpreter who's booked for it. That trusts sign-in.

**Only tested:**
- That a team is found whenever two crews could do it, and that a relay is used only if it must be.
  Both are compared with a model that tries every team.
- That the team is small. The same model checks that a team without a relay has nobody to spare.
  The search doesn't promise the smallest possible team.
- The missing links, the possible times, and how a plan is written out as JSON.
- Roles, requests that race, and that a confirmed booking survives crashes and disk faults.
