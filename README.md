# Meetings in Four Languages

An HTTP service that books interpreters for meetings in German, French, Italian and Romansh (`de`,
`fr`, `it`, `rm`). Organizers list who speaks and understands what, and interpreters enter their
directions and availability. The service finds the missing links, lists possible times, and books a
small team, with a language plan and alternating turns. When an interpreter drops out, it repairs the
booking if it can, and gives a notice to everyone concerned.

## Running it

    stet build
    ADMIN_NAME=admin ADMIN_PASSWORD='a long password' tmp/main

It listens on `HOST`:`PORT` (127.0.0.1:8080), and keeps its data in the folder `DATA` (data/). In
another shell, make Ann an organizer and Ida an interpreter, and book a meeting:

    api=http://127.0.0.1:8080
    field() { python3 -c "import json, sys; print(json.load(sys.stdin)['$1'])"; }
    token() { curl -s $api/$1 -d "name=$2&password=a+long+password" | field token; }
    call() { curl -s -H "Authorization: Bearer $1" -X $2 "$api$3" ${4:+--json} ${4:+"$4"}; echo; }

    admin=$(token login admin) ann=$(token join ann) ida=$(token join ida)
    call $admin PUT /members/ann/roles '{"organizer": true, "interpreter": false}'
    call $admin PUT /members/ida/roles '{"organizer": false, "interpreter": true}'

    call $ida PUT /interpreter '{"name": "Ida", "max_turn_minutes": 45,
      "directions": [{"from": "rm", "to": "de"}],
      "availability": [{"start": "2030-03-04T08:00:00+01:00", "end": "2030-03-04T12:00:00+01:00"}]}'

    id=$(call $ann POST /meetings '{"title": "Storm damage", "minutes": 45, "participants": [
      {"name": "Gian", "speaks": ["rm"], "understands": ["de"]},
      {"name": "Urs", "speaks": ["de"]}]}' | field id)

    call $ann GET "/meetings/$id/times?from=2030-03-04T00:00:00Z&until=2030-03-09T00:00:00Z"
    call $ann PUT /meetings/$id/booking '{"start": "2030-03-04T09:00:00Z"}'

The last two calls answer:

    {"times": [{"earliest_start": "2030-03-04T07:00:00Z", "latest_start": "2030-03-04T10:15:00Z"}]}

    {"start": "2030-03-04T09:00:00Z", "end": "2030-03-04T09:45:00Z",
     "team": [{"id": "m07c…", "name": "Ida"}],
     "speakers": [{"name": "Gian", "language": "rm"}, {"name": "Urs", "language": "de"}],
     "crews": [{"channels": [
       {"floor": "rm", "from": "rm", "to": "de", "interpreter": "m07c…", "listeners": ["Urs"]}]}],
     "turns": [{"start": "2030-03-04T09:00:00Z", "end": "2030-03-04T09:45:00Z", "crew": 0}]}

A *channel* is what one interpreter does while a participant speaks its `floor` language. If `from`
is another language, it's the second half of a relay. A meeting that's longer than an interpreter's
limit has two *crews*, which take `turns`. Whoever's limit covers the whole meeting may be in both.
An edit that keeps the length leaves the channels and turns alone, while all are needed and enough.

## Routes

| Who | Route | What it does |
|-|-|-|
| Anyone | `POST /join`, `POST /login` | Takes `name` and `password`, and returns a `token` |
| Member | `POST /logout`, `DELETE /me` | Ends the session, or deletes the account |
| Member | `PUT /me/password` | Takes `old_password` and `new_password` in JSON, ends all of their sessions, and returns a new `token` |
| Member | `GET /notices` | Their own `notices`, newest first |
| Administrator | `PUT /members/:name/roles` | Sets `organizer` and `interpreter` |
| Interpreter | `PUT`, `GET /interpreter` | Their whole profile. With `?withdraw=true`, a `PUT` drops out of the bookings that no longer fit |
| Interpreter | `GET /interpreter/bookings` | Their upcoming meetings and turns |
| Organizer | `POST`, `GET /meetings` | Adds a meeting, or lists theirs |
| Organizer | `GET`, `PUT`, `DELETE /meetings/:id` | A meeting, with its `missing_links`, `booking` and `status` (`open`, `booked` or `called_off`) |
| Organizer | `GET /meetings/:id/times?from=&until=` | The ranges of minutes at which it could start |
| Organizer | `GET /meetings/:id/plan?start=` | The plan that it would have, without booking it |
| Organizer | `PUT`, `DELETE /meetings/:id/booking` | Books it or moves it to `start`, or cancels |
| Organizer | `PUT /meetings/:id/booking/end` | Lets it run over to `end`, with the same team |

Times are RFC 3339 in whole minutes (in a query, write `+` as `%2B`), and come back in UTC. A list
takes `limit`, and `from` with the `next` of the page before. An error has an `error` code and a
`message`, such as 409 `no_team`, `in_the_past` or `booked`. `GET /healthz` is a readiness check.
NOTES.md has the finer rules and the limits.

A new password has to be one that joining would accept, and a wrong old one gets 403 `bad_password`.
**A forgotten password can't be reset,** even by an administrator, since whoever could reset it
could read that member's meetings.

## Running over

Before a booked meeting or while it's under way, its organizer can move its end, as often as needed:

    call $ann PUT /meetings/$id/booking/end '{"end": "2030-03-04T10:00:00Z"}'

The reply is the booking. The meeting's `minutes` grow to match, its turns carry on without being
redrawn, and everyone in the team gets a `changed` notice. Asking for the end that it already has
changes nothing. Of these refusals, the first that applies is given:

| Refusal | Why |
|-|-|
| 409 `not_booked` | The meeting is `open` or `called_off` |
| 409 `in_the_past` | The clock has reached the end that's booked |
| 400 | `end` is before the booked one, or more than 24 hours after the start |
| 409 `no_team` | Someone in the team is unavailable for the time that's left, is due elsewhere, or would pass their limit, as Ida would pass her 45 minutes here |

## Stand-ins and notices

An interpreter drops out by withdrawing, deleting their account or losing the role. A booking that
hasn't begun then gets a stand-in for exactly their part, or else is planned again at the same time
from the others. Failing that, someone who withdrew can be given a part that fits their new profile.
If none of that works, or it has begun, it's called off. For a deleted account, that happens just
after the reply.

Once a meeting has begun, its interpreters need only be available from the current minute on.
Whoever has finished their last turn may save any profile or leave, and the booking stays as it is.
If their profile is gone, the team has their `id` with no `name`.

**No mail is sent, so clients have to ask** for `GET /notices`. Each notice has a `number`, the
minute `at` which it was made, a `kind`, and the meeting's `title`, `start` and `end`. A member's
newest 1,000 are kept, so a client that finds a gap in the numbers should read its lists again.

| For | `kind` | What it means |
|-|-|-|
| Interpreter | `booked` | The entry in their agenda is new |
| Interpreter | `changed` | Its time, or their own turns or channels, differ. It also has `old_start` |
| Interpreter | `released` | It's gone. The title and the time are those that it had |
| Organizer | `stand_in` | Only the person differs |
| Organizer | `replanned` | The plan is new, and has to be handed out again |
| Organizer | `called_off` | It needs booking again |

An organizer's notice also has the meeting's id, as `meeting`.

All of a drop-out is saved at once, and other writes wait for it. For 5,000 bookings with teams of
24, stand-ins took 3 s and new plans 9 s, or 19 s with 500 participants and 245 interpreters.

## How sure it is

The proofs trust the store and sign-in, and say nothing of rows that an earlier version saved. That
the meetings and profiles that are saved are the ones that were sent is only tested.

**Proved of what's saved, for every route** (src/valid.stet). A new server starts out this way, and
no change can make it otherwise:
- In a booked meeting, every participant can follow every speaker in every turn, through at most two
  interpreters, who each work in one direction at a time.
- Nobody is booked for participants who already understand each other.
- Any two of an interpreter's bookings are at least 15 minutes apart.
- Until their last turn ends, each of a meeting's interpreters is available for all that's left of
  it, is asked only for directions that they entered, and never works in it for longer than their
  limit without a break. Any minute off counts as a break. The proof assumes that the clock isn't
  set back.

**Proved of each change, for every route** (src/rules.stet):
- Only its organizer changes or books a meeting. Its team or an administrator can call it off, or
  cause a repair.
- Such a repair is of a booking that hasn't begun. It keeps the time, and leaves out the interpreter
  who dropped out, unless they have a profile whose limit or directions don't allow their old part.
- Only an administrator gives a role. Only its owner writes a profile, though an administrator can
  remove one.
- No meeting is added or edited so that two of its participants have the same name. One that an
  earlier version saved that way can still run over.
- If a meeting is moved after it has begun, its interpreters get 15 minutes before they start it
  again. Every new or repaired booking also starts at least 15 minutes after the last time that its
  interpreters are recorded as stopping work. That this time is recorded when a booking is given up,
  and counts for repairs in the same request, is only tested. Running over needs no such break: the
  team stays on, and the minutes that they've worked count toward their limits.

The store also checks both of these lists at each change, and tests show that it refuses a bad one.

**Checked each time, and not proved:**
- The search for a team. Its plan goes through a proved check, as does one that an edit keeps, and
  the request fails if it doesn't pass. The proofs above rest on that check, so they don't say that
  a meeting which needs interpreters is ever accepted. Tests do.
- An organizer has at most 5,000 meetings.
- A notice never alters, and stays until it's too old or its member leaves.

**Proved of a plan as it's shown:**
- The team's ids, the speakers' languages, the channels and the turns are those of the booking. If
  anyone is booked, the turns fill the meeting with no gap.
- In each crew, whoever doesn't understand a spoken language is listed on a channel for it, in a
  language that they understand, and on no second one. If an earlier version saved two participants
  with the same name, they can't be told apart there.
- For a booking, its interpreter is shown just the turns and directions that its organizer is shown
  for them.

The rest of a reply is only tested: that it's for the right meeting and booking, that each
interpreter has the right name, that an agenda lists all of their bookings, and the JSON itself.

**Proved of privacy** (src/privacy.stet and src/access.stet):
- For anyone but a meeting's organizer, who takes part makes no difference to the reply or the
  refusal from an agenda, a meeting, its times or its plan. That's for the same booking, so it
  doesn't hide which interpreters are busy, or which directions they're asked for. It says nothing
  of how long a reply takes.
- Apart from the store's own checks, a saved meeting is opened only for its organizer, to repair its
  booking, or to put its title in a notice or in the agenda of an interpreter who's booked for it.
- A notice is opened only for the member it was saved for.

That nobody else learns who takes part from the list of meetings, from notices or from the routes
that write is only tested, by comparing two servers whose participants differ.

**Also proved:**
- A new plan never books someone whose limit is shorter than the meeting while it leaves out a
  colleague who has a longer limit and offers all that's asked of them. That holds among those it
  may choose from, and finding them is only tested. An edit or a repair tries the booked team first,
  and running over keeps it, so those can leave out such a colleague who is free.
- Of two who have the same limit and directions, a new plan never books the later without the
  earlier, among those it may choose from. That they're always listed in one order is only tested.
- If anyone who was found to be free can stand in, the search picks the first with the longest
  limit, and no colleague's turns or channels change. That a repair tries this first, and finds
  everyone who is free, is only tested.
- An interpreter never drops out of a booking after their last turn. Nor do they while their
  directions and limit fit their part, one of their saved windows covers what's left of the meeting,
  and no other booking of theirs is too close. That nothing else calls a booking off, apart from its
  organizer's losing the role, is only tested.
- Repairing or calling off the bookings that an interpreter drops out of changes no other booking.
- The booking that's worked out for a new end has that end, the same start, team and speakers'
  languages, and the same channels in each minute that was booked. That the route saves and shows
  that booking is only tested.
- Comparing a booking before and after finds exactly who joined it and who left it. Of those who
  stay, it misses nobody whose time or job has changed. That it finds no change where there was
  none, and that the notices are then made, is only tested.
- Joining an interpreter's windows adds no minute that they didn't enter.

**Only tested:**
- That a team is found whenever two crews could do it, that as few listeners as possible depend on a
  relay, and that the turns are as few as the limits allow. A model tries every team, for small
  meetings of any length.
- That the team is small. The same model checks that nobody is spare, with a relay or without, and
  larger teams are planned again without each member. The search doesn't promise the smallest
  possible team.
- That a booking or an edit is accepted exactly when a team is free, and that the possible times
  agree. A plain diary checks that for two organizers and four interpreters, and reads the rules
  back from the replies.
- That an edit of names keeps the booking, that one of the same length keeps the channels and turns
  exactly when all are needed and are enough, and that no edit brings in a new interpreter while the
  team can still serve. The same diary checks that, and a model tries dropping each channel.
- That a meeting may run over exactly when its team can stay on, how its turns carry on, the order of
  the refusals, and that a refusal changes nothing and makes no notice. The diary checks those too.
- That a drop-out never calls off a meeting which could be booked again at once, that a repair keeps
  whoever withdrew only as a last resort, and that each member gets just the notices that are due.
  The diary checks those after every step.
- That 5,000 bookings can be repaired or called off at once, and that joining an interpreter's
  windows loses none of their time and leaves no two that touch.
- That a repair or a new end is saved with its notices or not at all, through crashes and disk faults.
- That a change of password shuts out the old one and every old token, also in a race or after a
  crash.
- The missing links, which role each route needs, requests that race, and that a confirmed booking
  survives crashes and disk faults.
