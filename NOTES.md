# Notes

## Open questions about the spec
- **When is a relay "necessary"?** A relay can save an interpreter. It's taken here as a last
  resort, so a larger team that interprets directly wins over a smaller one that relays.
- **Does the limit on a turn reach across meetings?** Meetings back to back would let someone work
  for hours without a pause. So an interpreter gets 15 minutes between two meetings.
- **What does "alternating" allow?** Two crews take turns here. Three people don't rotate through
  two seats, and nobody is booked for only a part of a meeting, though either could staff a meeting
  that is now refused.
- **Who may use the service?** The spec doesn't say. Anyone can make an account, which can do
  nothing until an administrator makes it an organizer or an interpreter.

## Rules that must always hold
1. In a booked meeting, I can understand every speaker, from start to end, through at most two
   interpreters.
2. I'm only asked to interpret in a direction that I entered, never in its reverse, and in one
   direction at a time.
3. Nobody is booked when we already understand each other.
4. I never interpret for longer than my limit without a break.
5. I'm never booked for two meetings at once, or for a time when I'm not available.
6. Only I can see who takes part in my meetings, and only I can edit or book them.
7. A booking that was confirmed to me isn't lost in a crash.
