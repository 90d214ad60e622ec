# Reviews

## 2027-01-07, of cfbe71c

**No bug found.** All of this was tried on the built server:
- About 65,000 random bookings, edits, new ends, searches, withdrawals and other requests, with 163
  kills and restarts. A separate model that tries every team agreed on what's accepted, the possible
  times, the turns after running over, repairs, agendas and interpreters' notices.
- 141,000 previews from random pools of 5 to 40 interpreters. Each gave a plan or `no_team` within
  10 ms.
- On the real clock: running over during a meeting and at its end, renaming it, the break after one
  is given up, losing a role twice, and leaving in the middle of one.
- Strangers, another member's `next`, repeated requests, odd times and names, running over past
  midnight, a name that's joined again, and 200 races of a new end against another booking.
- The limits: 500 participants, 300 interpreters with 2,000 windows each, and two organizers with
  5,000 bookings each for teams of 24. A withdrawal from those took 6 s. A deleted account's repairs
  were finished after a kill and a restart.

### For the owner to decide
Each of these was seen, and agrees with README.md and NOTES.md, but could hurt a user.

1. **A meeting that's under way is called off although its team could finish it.** A minute into
   a meeting of 30, Max saves availability that starts now and lasts for hours. He gets 409 `booked`,
   only because of the minute that has passed. With `?withdraw=true`, as he'd send to drop another
   day's booking, this meeting is called off. So is one in which Ida has finished her only turn, and
   withdraws from the rest: Jon is `released` during the last turn. Should only the work that's
   still to come count?
2. **Lowering a limit calls off a meeting that can be booked again at once.** Ida, with a limit of
   60, has an hour alone, and Jon, with 30, is free. She lowers hers to 30 with `?withdraw=true`,
   and the meeting is `called_off`. Booking the same start then gets 200, with Ida and Jon. Should
   a repair be able to give her a smaller part?
3. **A meeting may be unable to run over by a minute.** Ida, with a limit of 60, has an hour alone.
   One more minute gets 409 `no_team`, though Jon is free. The ticket brings in nobody new, but the
   message doesn't say that a limit is the reason.
4. **Any minute off counts as a break, and there's no limit for a day.** With limits of 30 and 1,
   Ida and Jon swap every minute for eight hours. With 30 each, their hour can be run over to 24
   hours if their availability covers it, and they're only told afterward.
5. **Renaming from an old copy undoes running over.** A meeting of 60 minutes that hasn't begun is
   run over to 75. An edit that's meant to change the title, but still says 60, gets 200 and cuts
   the booking back to 60.
6. **One request can make more notices than are kept.** After 5,000 repairs, the organizer could
   read only 1,000 of their notices. No list shows which other plans have to be handed out again.
7. **Names that look the same are accepted in one meeting,** such as "Zoë" with a combining accent,
   without one, and with a space after it. A reader of the plan can't tell those listeners apart.
