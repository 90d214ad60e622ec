# Notes

## Open questions about the spec
- Could a channel "be dropped" in an edit if its listeners would then need a relay? For now it
  counts as needed, since a relay is a last resort, and a new plan would have that channel too.

## Rules that must always hold
1. In a booked meeting, I can understand every speaker, from start to end, through at most two
   interpreters.
2. I'm only asked to interpret in a direction that I entered, never in its reverse, and in one
   direction at a time.
3. Nobody is booked when we already understand each other.
4. I never interpret for longer than my limit without a break.
5. I'm never booked for two meetings at once. While I have a turn to finish, I'm available for all
   that's left of its meeting.
6. Only I can see who takes part in my meetings, and only I can edit or book them. The one exception
   is the repair of a booking that an interpreter drops out of, and they can't choose its team.
7. A booking that was confirmed to me isn't lost in a crash.
8. An edit never brings in a new interpreter while the team that I booked can still serve my
   meeting. Rules 1 to 5 hold after any edit.
9. Once I've changed my password, neither the old one nor an old token opens my account.
10. If an interpreter drops out before my meeting begins and it's called off, booking it again at
    once for the same start gets `no_team`. Rules 1 to 5 hold after a repair.
11. A colleague's dropping out of a meeting that hasn't begun never changes my part while a stand-in
    is free.
12. I never gain or lose a booking, or have its time or my turns changed, without a notice that only
    I can read, and I'm never told of a change that didn't happen.
13. Running over never changes who interprets what in any minute that was already booked. Rules 1 to
    5 hold afterward.
14. If I'm refused more time, my meeting and its booking are as they were, and nobody gets a notice.
15. My meeting is never called off over availability that has passed, or because an interpreter
    drops out after their last turn.
16. An edit that keeps the length changes nobody's turns or channels while all of those channels are
    needed and are enough.

## Other rules
- Anyone can make an account, which can do nothing until an administrator makes it an organizer or
  an interpreter. No name is verified, not even an email address, so the administrator has to ask
  the person which account is theirs.
- Adding or editing a meeting in which two names are the same, byte for byte, gets 400. One that an
  earlier version saved with a repeated name can still be shown, searched, booked, run over,
  canceled and deleted, but an edit of it has to make the names differ.
- Whoever speaks a language also understands it. Someone with an empty `speaks` only listens.
- A speaker keeps to one language for the whole meeting. It's the first in their `speaks` that
  everyone understands, or else the first that's interpreted, and the planner chooses which are.
- One participant speaks at a time, so one interpreter can serve both sides of a conversation.
- A relay is a last resort, so a larger team that interprets directly wins over a smaller one that
  relays. As few listeners as possible depend on one. They're added up over the spoken languages,
  and for each the crew that relays to more of them counts.
- A team is small enough when nobody in it is spare, even if other people could make a smaller one.
- A missing link is listed for every language that a speaker in need could choose, and any one of
  its `into` languages would close it.
- A new plan never books someone whose limit is shorter than the meeting while it leaves out a
  colleague who has a longer limit and offers every direction that the plan asks of them. Only
  colleagues whom that plan may choose from count, so on an edit that may be just the team.
- Two crews alternate. Three people don't rotate through two seats, and nobody is booked for only a
  part of a meeting.
- The two crews take turns of the same length, apart from a shorter last one. In a new plan, they're
  as few as the team's shortest limit allows.
- Participants have no calendars. The organizer chooses the window to search.
- Work isn't spread evenly. Of two interpreters with the same limit and directions, the same one is
  chosen whenever they're free, unless an edit or a repair keeps the other.
- A meeting can't be booked to start before the current minute.
- An interpreter gets 15 minutes between two meetings.
- A meeting that has begun counts as worked, even if it's only running late. If its booking is
  moved, canceled, deleted or called off after its first minute, none of its team can start again
  until 15 minutes after that, or after its end if that came first.
- Once a booked meeting has begun, only its title and names can be edited. It can run over, but
  can't be given a latecomer.
- Until its booked end, a meeting can run over, to 24 hours at most. Its `minutes` grow, so a later
  move or repair is for the new length. A single crew's turn runs to the new end, and two crews go
  on alternating at the length of their first turn.
- Running over gets `no_team` if anyone in the team would pass their limit, be unavailable between
  the current minute and the new end, or lose the 15 minutes before their next meeting. Whoever's
  last turn has ended counts too, even if they'd get no other, so they need a profile that still
  fits their whole part. Nobody is brought in and no turn is redrawn to avoid it.
- Asking for the end that's booked changes nothing. Once the clock has reached it, that too gets
  `in_the_past`.
- Booking the same start again keeps the team. A move, a preview, or a booking after a cancellation
  is planned from everyone who's free. A move that's refused keeps the old booking.
- An edit of just the title or participants' names keeps the whole booking, even once the meeting
  has begun or ended. Each participant's languages have to stay as they were listed, at the same
  place in the list.
- An edit that keeps the length keeps every channel and turn, with no notice, if they serve the new
  list and none could be dropped, even if a new plan would need fewer people. The speakers'
  languages and the listeners follow the new list.
- A channel could be dropped if everyone would still be served, if need be with a speaker using
  another of their languages. One that spares a listener a relay is needed.
- Any other edit of a booked meeting plans it again at the same start, from those of its team who
  are free, even if others would need fewer people or no relay. Whoever is then spare is let go. If
  they can't serve it, it's planned from everyone who's free, or else the edit is refused.
- A profile that no longer fits an upcoming booking is refused, unless the interpreter withdraws.
  Once the meeting has begun, whoever has a turn to finish has to be available from the current
  minute to its end, and their directions and limit have to fit their whole part.
- Whoever's last turn has ended may save any profile, lose the role or leave. The booking stays as
  it is, with no notice, and holds them until it ends. If their profile is gone, it shows no name.
  One who has only lost the role still gets `released` if it's then given up.
- An interpreter drops out of a booking by withdrawing, leaving or losing their role. If it hasn't
  begun, a stand-in takes exactly their channels and turns. Failing that, it's planned again from
  the others, as an edit is. Either way it keeps its time, and no other booking is disturbed.
- A stand-in is outside the team, is free, offers every direction of the part, and has a limit that
  allows the turns of that part. The longest limit wins, and of equals the same one each time.
  Nobody is then let go as spare, or gives way to a longer limit.
- If the others can't serve a meeting, it's planned again as an edit is, with whoever withdrew
  counted under their new profile. They get `changed`, and the organizer `replanned`. Someone who
  has left or lost the role isn't brought back.
- A booking can still be repaired in its first minute, as it can still be made or edited then.
- A booking that hasn't ended is called off if it can't be repaired, if someone with a turn to
  finish drops out once it has begun, or if its organizer loses their role. Its whole team is freed,
  and it stays `called_off` until it's booked again.
- If a member leaves, or loses both roles at once, the teams of their own meetings are freed first,
  and so can stand in for them elsewhere.
- A notice tells only the outcome of a request, so a member gets at most one for each meeting in
  each role. It's saved with its change, and never alters.
- A booking that has ended is in no agenda. So canceling or deleting it makes no notice, and moving
  it gives its new team `booked`.
- An organizer who drops out of their own meeting is told in both roles. One who interprets it and
  lets it run over is told only as its interpreter.
- A member's newest 1,000 notices are kept, also after they lose a role, and go with their account.
  Those that others were given stay. One request can make more, and then only a gap in the numbers
  shows that some are gone.
- An interpreter's profile is deleted with their role, and an organizer's meetings with their
  account.
- An interpreter sees a meeting's title, its time and their own turns, but not who takes part.
- The limits are 24 hours and 500 participants for a meeting, 5,000 meetings for an organizer, 2,000
  windows of availability, 200 bytes for a name or a title, and 31 days for one search.
