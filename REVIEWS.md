# Reviews

## 2027-01-07, of cfbe71c

**No bug found.** All of this was tried on the built server:
- About 65,000 random bookings, edits, new ends, searches, withdrawals and other requests, with 163
  kills and restarts. A separate model that tries every team agreed on what's accepted, the possible
  times, the turns after running over, repairs, agendas and interpreters' notices.
- 141,000 previews from random pools of 5 to 40 interpreters. Each gave a plan or `no_team` within
  10 ms.
- On the real clock: running over during a meeting and at its end, renaming it, the break after one
  is given up, losing a role twice, and leaving in the middle of one.
- Strangers, another member's `next`, repeated requests, odd times and names, running over past
  midnight, a name that's joined again, and 200 races of a new end against another booking.
- The limits: 500 participants, 300 interpreters with 2,000 windows each, and two organizers with
  5,000 bookings each for teams of 24. A withdrawal from those took 6 s. A deleted account's repairs
  were finished after a kill and a restart.

### For the owner to decide
Each of these was seen, and agrees with README.md and NOTES.md, but could hurt a user.

1. **A meeting that's under way is called off although its team could finish it.** A minute into
   a meeting of 30, Max saves availability that starts now and lasts for hours. He gets 409 `booked`,
   only because of the minute that has passed. With `?withdraw=true`, as he'd send to drop another
   day's booking, this meeting is called off. So is one in which Ida has finished her only turn, and
   withdraws from the rest: Jon is `released` during the last turn. Should only the work that's
   still to come count?
2. **Lowering a limit calls off a meeting that can be booked again at once.** Ida, with a limit of
   60, has an hour alone, and Jon, with 30, is free. She lowers hers to 30 with `?withdraw=true`,
   and the meeting is `called_off`. Booking the same start then gets 200, with Ida and Jon. Should
   a repair be able to give her a smaller part?
3. **A meeting may be unable to run over by a minute.** Ida, with a limit of 60, has an hour alone.
   One more minute gets 409 `no_team`, though Jon is free. The ticket brings in nobody new, but the
   message doesn't say that a limit is the reason.
4. **Any minute off counts as a break, and there's no limit for a day.** With limits of 30 and 1,
   Ida and Jon swap every minute for eight hours. With 30 each, their hour can be run over to 24
   hours if their availability covers it, and they're only told afterward.
5. **Renaming from an old copy undoes running over.** A meeting of 60 minutes that hasn't begun is
   run over to 75. An edit that's meant to change the title, but still says 60, gets 200 and cuts
   the booking back to 60.
6. **One request can make more notices than are kept.** After 5,000 repairs, the organizer could
   read only 1,000 of their notices. No list shows which other plans have to be handed out again.
7. **Names that look the same are accepted in one meeting,** such as "Zoë" with a combining accent,
   without one, and with a space after it. A reader of the plan can't tell those listeners apart.

## 2027-01-07, of 2e27996

**One small bug found.** This review looked where the one above didn't, all on the built server:
- Data saved by five earlier versions, back to 330c901. Their bookings were shown unchanged, still
  held their teams, and could run over and be repaired, also with a repeated name.
- How good the plans are. For 60,000 random meetings, a separate model that tries every team checked
  the missing links, the speakers' languages, the fewest relays and turns, that no member or channel
  is spare, and the choice between equals. It disagreed once, which is the bug below.
- A search for the pools that are slowest to plan, of 12 to 30 interpreters. The worst took 24 ms.
- Accounts: 33 odd names, changed passwords, repeats with an `Idempotency-Key`, a role that's taken
  away twice, and a stranger who joins with the name of an administrator who has left.
- Data files that are cut short, emptied, altered or missing, a folder that's replaced while in use
  or reached through a link, and a second server on the same data.
- Several limits at once: 5,000 meetings of 500 participants with 200-byte names and 1,440 turns,
  whose interpreter and then organizer left, in 3 s each. A withdrawal from 30,000 bookings of six
  organizers also took 3 s.
- 40 races of leaving, losing a role and running over, on one booking.

### Bugs

1. **Of two equal interpreters, the same one isn't always chosen.** The plan is sound, so all that's
   wrong is who gets the job.

   On a fresh server, these join in this order, all available from 08:00 to 17:00 UTC on 2030-03-04:

   | Name | Limit | Directions |
   |-|-|-|
   | Ida | 60 | fr→it, rm→fr, rm→it |
   | Jon | 60 | fr→it, rm→fr, rm→it |
   | Kim | 30 | fr→de, rm→de |
   | Lea | 30 | fr→rm |
   | Max | 30 | it→de |
   | Nia | 30 | it→rm, rm→de |

   Book 60 minutes at 09:00 for Urs, who only listens and understands de, Zoe, who speaks fr, and
   Gian, who speaks rm. Then book 60 minutes at 14:00 for Zoe and Gian, who now understands fr too.

   **Right answer:** the same one of Ida and Jon has both meetings, since both are free for both.
   NOTES.md says "Of two equal interpreters, the same one is chosen whenever they're free, unless an
   edit keeps the other."

   **What it did:** the first meeting got Kim, Lea, **Jon**, Max and Nia, and the second got **Ida**.
   If Jon never joins, Ida has his place in the first.

### For the owner to decide
Each of these was seen, and breaks no rule in README.md or NOTES.md, but could hurt a user.

1. **Listing the same participants in another order can swap turns that were handed out.** Ida and
   Jon, with limits of 30, share an hour. Ida withdraws, and Kim stands in for the first turn. The
   organizer then saves the meeting with Zoe before Urs. Jon's turn moves from 09:30 to 09:00, with a
   `changed` notice that he has to ask for. Should an edit keep a plan that still works?
2. **A team can have five people where three would do.** It's settled that a team only has to have
   nobody spare. Of 31,094 teams from pools of up to nine, 96 were one larger than the smallest with
   as few relays, and three were two larger.
3. **The only administrator can delete their own account.** `DELETE /me` gets 204, and then nobody
   can give or take a role, even after a restart with the same settings. Starting with a new
   `ADMIN_NAME` mends it, but README.md doesn't say so.
4. **A data file that's cut short loses confirmed bookings, and the server still starts.** With half
   of `state.1`, as after an unfinished copy, it served 94 of 200 bookings. The log said only that
   34 bytes were removed. That's the store's own way, and README.md says nothing of backups.
