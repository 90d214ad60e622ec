# Notes

## Rules that must always hold
Rules 1 to 5 hold after every change, whether it's a booking, an edit, a repair or a new end.

1. In a booked meeting, I can understand every speaker, from start to end, through at most two
   interpreters.
2. I'm only asked to interpret in a direction that I entered, never in its reverse, and in one
   direction at a time.
3. Nobody is booked when we already understand each other.
4. I never interpret for longer than my limit without a break.
5. I'm never booked for two meetings at once. While I have a turn to finish, I'm available for all
   that's left of its meeting.
6. Only I can see who takes part in my meetings, and only I can edit or book them. The one exception
   is the repair of a booking that an interpreter drops out of, and they can't choose its team.
7. A booking that was confirmed to me isn't lost in a crash.
8. An edit never brings in a new interpreter while the team that I booked can still serve my
   meeting. If it keeps the length, it changes nobody's turns or channels while all of those
   channels are needed and are enough.
9. Once I've changed my password, neither the old one nor an old token opens my account.
10. My meeting is never called off over availability that has passed, or because an interpreter
    drops out after their last turn. If a drop-out calls it off before it begins, booking it again
    at once for the same start gets `no_team`.
11. A colleague's dropping out of a meeting that hasn't begun never changes my part while a stand-in
    is free.
12. I never gain or lose a booking, or have its time or my turns changed, without a notice that only
    I can read, and I'm never told of a change that didn't happen.
13. Running over never changes who interprets what in any minute that was already booked. If it's
    refused, my meeting and its booking are as they were, and nobody gets a notice.

## Other rules
SPEC.md and README.md give the rest.

### Accounts and limits
- Anyone can make an account, which can do nothing until an administrator makes it an organizer or
  an interpreter. No name is verified, not even an email address, so the administrator has to ask
  the person which account is theirs.
- An interpreter's profile is deleted with their role, and an organizer's meetings with their
  account. An organizer who only loses the role has their bookings that haven't ended called off.
- An interpreter sees only a meeting's title, its time and their own turns.
- The limits are 24 hours and 500 participants for a meeting, 5,000 meetings for an organizer, 2,000
  windows of availability, 200 bytes for a name or a title, 200 items for a page of a list, and 31
  days for one search.

### Participants
- Adding or editing a meeting in which two names are the same, byte for byte, gets 400. One that an
  earlier version saved with a repeated name works like any other, but an edit of it has to make the
  names differ.
- Whoever speaks a language also understands it. Someone with an empty `speaks` only listens.
- A speaker keeps to one language for the whole meeting. It's the first in their `speaks` that
  everyone understands, or else the first that's interpreted, and the planner chooses which are.
- One participant speaks at a time, so one interpreter can serve both sides of a conversation.
- A missing link is listed for every language that a speaker in need could choose, and any one of
  its `into` languages would close it.
- Participants have no calendars. The organizer chooses the window to search.

### Plans
- A relay is a last resort, so a larger team that interprets directly wins over a smaller one that
  relays. As few listeners as possible depend on one. They're added up over the spoken languages,
  and for each the crew that relays to more of them counts.
- A team is small enough when nobody in it is spare, even if other people could make a smaller one.
- A new plan never books someone whose limit is shorter than the meeting while it leaves out a
  colleague who has a longer limit and offers every direction that the plan asks of them. Of two
  with the same limit and directions, it always takes the same one, so work isn't spread evenly.
  Only those whom it may choose from count, which in an edit or a repair may be just the team.
- Three people don't rotate through two seats, and nobody is booked for only a part of a meeting.
- Two crews take turns of the same length, apart from a shorter last one. In a new plan, they're as
  few as the team's shortest limit allows.

### Bookings
- A meeting can't be booked to start before the current minute. It has only begun once its first
  minute is over, so it can still be edited or repaired in that minute.
- An interpreter gets 15 minutes between two meetings.
- A meeting that has begun counts as worked, even if it's only running late. If its booking is
  moved, canceled, deleted or called off, none of its team can start again until 15 minutes after
  that, or after its end if that came first.
- Booking the same start again keeps the team. A move, a preview, or a booking after a cancellation
  is planned from everyone who's free.
- A booking that's called off frees its whole team, and stays `called_off` until it's booked again
  or canceled.

### Edits
- An edit of just the title or participants' names keeps the whole booking, and is the only edit
  that a booked meeting allows once it has begun. Each participant's languages have to stay as they
  were listed, at the same place in the list.
- In rule 8, a channel is needed if it spares a listener a relay, or if someone wouldn't be served
  without it, even with a speaker using another of their languages. Such channels stay even if a new
  plan would need fewer people. The speakers' languages and the listeners follow the new list.
- Any other edit of a booked meeting plans it again at the same start, from those of its team who
  are free, even if others would need fewer people or no relay. Whoever is then spare is let go. If
  they can't serve it, it's planned from everyone who's free, or else the edit is refused.

### Running over
- A single crew's turn runs to the new end, and two crews go on alternating at the length of their
  first turn. A later move or repair is for the new length.
- Whoever's last turn has ended has to be able to stay on too, even if they'd get no other, so they
  need an account, and a profile that still fits their whole part.

### Dropping out
- A profile that no longer fits an upcoming booking is refused, unless the interpreter withdraws.
  While they have a turn to finish, their directions and limit have to fit their whole part.
- A booking holds someone whose last turn has ended until it ends, whatever they do. If they've only
  lost the role, they still get `released` if it's then given up.
- A stand-in is outside the team, is free, offers every direction of the part, and has a limit that
  allows the turns of that part. The longest limit wins, and of equals the same one each time.
  Nobody is then let go as spare, or gives way to a longer limit.
- A repair that plans a meeting again tries its team first, as an edit does. Someone who has left or
  lost the role isn't brought back. A repair keeps the time, and disturbs no other booking.
- If a member leaves, or loses both roles at once, the teams of their own meetings are freed first,
  and so can stand in for them elsewhere.

### Notices
- A notice tells only the outcome of a request, so a member gets at most one for each meeting in
  each role. It's saved with its change, and never alters.
- A booking that has ended is in no agenda. So canceling or deleting it makes no notice, and moving
  it gives its new team `booked`.
- An organizer who drops out of their own meeting is told in both roles. One who interprets it and
  lets it run over is told only as its interpreter.
- A member's notices outlast their roles, and go with their account. Those that others were given
  stay. One request can make more than are kept.
